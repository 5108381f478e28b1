// A heart-shaped window, with a solid border that keeps the slots away from it.
front
.#######.
##oo#oo##
#ooooooo#
#ooooooo#
##ooooo##
.##ooo##.
..##o##..
...###...

// A letter S, whose drawing begins in column 2 and row 2 of the top plate.
top 2 2
#####
#ooo#
#o###
#ooo#
###o#
#ooo#
#####
