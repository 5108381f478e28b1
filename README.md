# mazecut

Designs a hand-held cube maze, in which three joined rods slide through the slots of three plates.
