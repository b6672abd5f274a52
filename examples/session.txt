# Milk stays on top, and the notes below it keep changing places.
move tea after milk
add jam last
move bread after milk
move tea after milk
move rice after milk
