# Step Back to See

A drawing party game for four to ten friends, who reach it with a plain line-by-line TCP client.
