# One subject on each line, and then any other names that count as a right guess.
# Bold shapes survive the blur best.
house, home, cottage
fish, goldfish
tree, oak
sun, sunshine
moon, crescent, crescent moon
boat, ship, sailboat, sailing boat, yacht
car, automobile
key
heart, love heart
umbrella, brolly, parasol
glasses, spectacles, sunglasses, eyeglasses
snake, serpent
cat, kitten, kitty
butterfly, moth
mushroom, toadstool
bridge
ladder
castle, fort, fortress
cup, mug, teacup
eye, eyeball
smile, smiley, smiley face, happy face
snowman
rocket, spaceship, rocket ship
train, locomotive, steam train
bicycle, bike
airplane, aeroplane, plane, jet
mountain, mountains
crown
envelope, letter
arrow
star
flower, daisy
hammer, mallet
bone
spider
anchor
ice cream, ice cream cone, icecream
candle
table, desk
whale
