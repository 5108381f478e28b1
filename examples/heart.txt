// A heart-shaped window, with a solid border that keeps the slots away from it.
front
.#######.
##oo#oo##
#ooooooo#
#ooooooo#
##ooooo##
.##ooo##.
..##o##..
...###...

// A letter S in the top plate's back left corner. A wide border makes it stand out from the slots.
top 1 1
#######
#######
##ooo##
##o####
##ooo##
####o##
##ooo##
#######
#######
