// A gauge for large cubes, which floods only the cells that a change disturbs.
//
// With no loop, a maze is its route, a tree that hangs from each cell of that, and other trees that
// the rod can't reach. Each cell remembers what hangs from it. A measure marks the ends of the
// route and of the changed passages, and each cell between those and its tree's root. That's some
// 50 cells at size 31. They make a small maze, in which a stretch of the route is one long passage.
import masks
import cpu/simd512
import ./cube { Cube, Position }
import ./gauge { Gauge, Measure }
import ./grid { GridSize, Square }
import ./lines { Line, Lines }
import ./region { Flood }
import ./score { Counts }

// A count of cells, plus `one_tip` for each of them that has just one way out.
type Tally = i32
const tip_shift = 16
const one_tip = 1 << tip_shift

inline fn cells_in(tally: Int) -> Int { tally & (one_tip - 1) }
inline fn tips_in(tally: Int) -> Int { tally >> tip_shift }

// The sum of a cell's passages. Once only one is left, the sum says where it leads.
type Links = Int
const step_shift = 20
const link_shift = 2 * step_shift
const one_step = 1 << step_shift
const one_link = 1 << link_shift

inline fn link(to: Int, steps: Int) -> Links { one_link + steps * one_step + to }
inline fn end_of(links: Links) -> Int { links & (one_step - 1) }
inline fn steps_of(links: Links) -> Int { (links >> step_shift) & (one_step - 1) }
inline fn count_of(links: Links) -> Int { links >> link_shift }

// A link's parts don't run into each other, even in the largest cube.
claim every to: u16 {
  every steps: u16 {
    end_of(link(to, steps)) == to and steps_of(link(to, steps)) == steps
  }
}

// A cell that's given these links is never taken for a tip, which has fewer than 2. It can lose its
// 6 passages, and one more when their steps and ends, which it wasn't given, borrow from the count.
const never_a_tip = (2 + 6 + 1) * one_link

// `link_stops` compares this many places at once, so it pads them with a block. The scratch lists
// have room for that after the last cell.
const block_size = 32

// This stands for no cell. It has an entry in each list, which spares the loops a branch.
const nowhere = 0
const off_route: u16 = 0xffff

// This depth stays negative, even with the steps of the longest route added.
const out_of_reach = -(1 << 20)

// A cell's mark has these, and a bit for each of its ways that the change opens or closes.
const marked: u8 = 0x40
const on_new_route: u8 = 0x80
const all_ways: u8 = 0x3f

// - `links` is the passage to the parent, unless the cell is marked.
// - `parent` is the next cell toward the root, and `place` is the cell's index in the route.
// - `depth` is the steps from the start, or negative if there's no way. Only a marked cell has one.
data Cell { links: Links, depth: i32, parent: u16, place: u16 }

// Returns a mask: all ones if the depth is negative, and otherwise 0.
inline fn if_out_of_reach(depth: i32) -> i32 { depth >> 31 }

// What hangs from a cell, itself included. `height` counts the cells of its longest branch.
data Tree { tally: Tally, height: u16, ways: u8, mark: u8 }

pub type Forest {
  cells: List<Cell>,
  trees: List<Tree>,
  route: List<u16>,
  total: Tally,  // This counts all that the rod can reach.
  tallest: u16,  // No tree is higher.
  start: u16,
  opened: Line,
  closed: Line,
  // The last measure leaves these. The lists are scratch space, of which it uses the beginning.
  marks: List<u16>,
  order: List<u16>,  // The marked cells, each before the one that it hangs from.
  stops: List<u16>,  // The places of the route's marked cells, in order.
  spare: List<u16>,
  tallies: List<Tally>,
  mark_count: u16,
  stop_count: u16,
  measured: Tally,
  summit: u16,  // A farthest cell hangs from this one, by cells that aren't marked.
  keeps: u8,
  lines: Lines,
}

// It has no cells until it's loaded.
pub fn Forest.new(size: GridSize) -> Forest {
  Forest {
    cells: [],
    trees: [],
    route: [],
    total: 0,
    tallest: 0,
    start: 0,
    opened: Line {},
    closed: Line {},
    marks: [],
    order: [],
    stops: [],
    spare: [],
    tallies: [],
    mark_count: 0,
    stop_count: 0,
    measured: 0,
    summit: 0,
    keeps: 0,
    lines: Lines(size),
  }
}

pub Forest is Gauge {
  fn start_at(edit self, start: Position) { @start = @lines.number(start) }

  // Opens all of the cube's gates as one change to a maze that has no passages.
  fn load(edit self, cube: Cube, region: Cube) -> Bool {
    @lines.load(region)
    size = @lines.cell_count() + 1
    @cells =
      List.filled(size, Cell { links: 0, depth: out_of_reach, parent: nowhere, place: off_route })
    @trees = List.filled(size, Tree { tally: 1, height: 1, ways: 0, mark: 0 })
    (@trees[nowhere].mark, @cells[@start].place) = (marked, 0)
    (@route, @total, @tallest) = ([@start], 1, 1)
    scratch = List.filled(size + block_size, u16(0))
    (@marks, @order, @stops, @spare) = (scratch, scratch, scratch, scratch)

    var count = 0
    mark(edit @trees, edit @marks, edit count, @start, 0)
    for face, plate in cube.plates {
      for square in plate.list() {
        if not square.is_gate() { continue }
        line = @lines.flip(face, square)
        count = mark_line(edit @cells, edit @trees, edit @marks, count, line, 1)
      }
    }

    @flood_marked(count, 0.0) is :counted(_) and @keep()
  }

  inline fn change(edit self, face: Int, opened: Square, closed: Square) {
    @opened = @lines.flip(face, opened)
    @closed = @lines.flip(face, closed)
  }

  inline fn undo(edit self, face: Int, opened: Square, closed: Square) {
    @change(face, closed, opened)
    (@opened, @closed) = (Line {}, Line {})
  }

  fn measure(edit self, target: F64) -> Measure { @measure_marking(@start, target) }

  fn any_goal(self) -> Position? { @lines.position(@farthest()) }

  simd fn keep(edit self) -> Bool {
    goal = @farthest()
    if @trees[goal].mark == 0 { _ = @measure_marking(goal, 0.0) }
    @rehang(goal)
    (@total, @opened, @closed) = (@measured, Line {}, Line {})

    // `tallest` would otherwise only ever rise.
    @keeps = @keeps +% 1
    if @keeps == 0 {
      var tallest: u16 = 0
      for tree in @trees { tallest = max(tallest, tree.height) }
      @tallest = tallest
    }

    true
  }

  // The flood need only begin at the first cell of the route that a farthest one hangs from.
  fn goal(self, cube: Cube, start: Position, edit flood: Flood) -> Position {
    last = @route.size - 1
    var fork = max(last - @tallest, 0)
    while fork + @trees[@route[fork]].height <= last { fork += 1 }
    if fork == last { return @lines.position(@route[last]) }
    farthest = if fork == 0 {
      flood.farthest(cube, start)
    } else {
      flood.farthest(cube, @lines.position(@route[fork]), @lines.position(@route[fork - 1]))
    }

    farthest else panic("the flood began in a cell")
  }
}

simd fn Forest.measure_marking(edit self, extra: Int, target: F64) -> Measure {
  for cell in @marks[..@mark_count] {
    parent = @cells[cell].parent
    @cells[cell].links = link(parent, 1) & -Int(parent != nowhere)
    @trees[cell].mark = 0
  }

  var count = 0
  for cell in [Int(@start), @route[0], @route[@route.size - 1], extra] {
    mark(edit @trees, edit @marks, edit count, cell, 0)
  }

  count = mark_line(edit @cells, edit @trees, edit @marks, count, @opened, 1)
  count = mark_line(edit @cells, edit @trees, edit @marks, count, @closed, -1)
  @flood_marked(count, target)
}

// Here and below, an item is always written, and left to be overwritten if it isn't wanted.
inline fn mark(edit trees: [Tree], edit marks: [u16], edit count: Int, cell: Int, way: u8) {
  marks[count] = u16(cell)
  count += Int(trees[cell].mark == 0)
  trees[cell].mark |= marked | way
}

// Marks the ends of passages that open if the sign is 1, and close if it's -1.
inline fn mark_line(
  edit cells: [Cell],
  edit trees: [Tree],
  edit marks: [u16],
  take count: Int,
  line: Line,
  sign: Int,
) -> Int {
  way = u8(1) << (2 * line.axis)
  grid.each_bit(line.bits, index => {
    near = line.first + index * line.stride
    far = near + line.step
    mark(edit trees, edit marks, edit count, near, way)
    mark(edit trees, edit marks, edit count, far, way << 1)
    cells[near].links += sign * link(far, 1)
    cells[far].links += sign * link(near, 1)
  })

  count
}

simd fn Forest.flood_marked(edit self, count: Int, target: F64) -> Measure {
  simd512.enable()
  @mark_ancestors(count)
  @link_stops()
  if not @fill_dead_ends() { return :has_loop }
  deepest = @find_depths()
  var total = @tally_reached()
  if not score.could_reach(@counts(total, @cells[deepest].depth + @tallest), target) {
    return :too_weak
  }

  length = @find_summit(deepest)
  if not score.could_reach(@counts(total, length), target) { return :too_weak }
  for stop in 1..@stop_count {
    if @cells[@route[@stops[stop]]].depth >= 0 { continue }
    for cell in @route[@stops[stop - 1] + 1..@stops[stop]] { total -= @trees[cell].tally }
  }

  @measured = Tally(total)
  :counted(@counts(total, length))
}

inline fn Forest.mark_ancestors(edit self, take count: Int) {
  var done = 0, stop_count = 0
  @cells[nowhere].links = 0
  while done < count {
    cell = @marks[done]
    Cell { parent, place, .. } = @cells[cell]
    mark(edit @trees, edit @marks, edit count, parent, 0)
    @cells[parent].links += link(cell, 1)
    @spare[stop_count] = place
    stop_count += Int(place != off_route)
    done += 1
  }

  (@mark_count, @stop_count) = (u16(count), u16(stop_count))
}

// Sorts the places in `spare`, by counting the lower ones, and joins each to the next.
inline fn Forest.link_stops(edit self) {
  count = Int(@stop_count)
  @spare[count..][..block_size].fill(off_route)
  for place in @spare[..count] {
    var rank = 0
    for at in 0..count by block_size {
      block = @spare[at..][..block_size]
      rank += masks.bitmask_x32(k => block[k] < place).count_ones()
    }

    @stops[rank] = place
  }

  var last = @route[0], last_place = 0
  for place in @stops[1..count] {
    cell = @route[place]
    @cells[last].links += link(cell, place - last_place)
    @cells[cell].links += link(last, place - last_place)
    (last, last_place) = (cell, place)
  }
}

// Takes away the marked cells from their tips inward, which leaves each with its link toward the
// start, or with none if it's the last of its part. Returns false if a loop is left.
inline fn Forest.fill_dead_ends(edit self) -> Bool {
  (@cells[nowhere].links, @cells[@start].links) = (never_a_tip, never_a_tip)
  var queued = 0, done = 0
  for cell in @marks[..@mark_count] {
    @order[queued] = cell
    queued += Int(@cells[cell].links < 2 * one_link)
  }

  while done < queued {
    cell = @order[done]
    links = @cells[cell].links
    next = end_of(links)
    left = @cells[next].links - (links - next + cell)
    @cells[next].links = left
    @order[queued] = u16(next)
    queued += Int(count_of(left) == 1)
    done += 1
  }

  (@cells[@start].links, @order[queued]) = (0, @start)
  queued + 1 == @mark_count
}

// Floods the marked cells from the start, and returns a deepest one.
inline fn Forest.find_depths(edit self) -> Int {
  @cells[@start].depth = 0
  var deepest = Int(@start)
  for cell in reverse @order[..@mark_count - 1] {
    links = @cells[cell].links
    depth = @cells[end_of(links)].depth + steps_of(links)
    @cells[cell].depth = i32(depth)
    deepest = max(deepest, depth * one_step + cell)  // This packs them as a link does.
  }

  end_of(deepest)
}

// Counts the stretches of route between marked cells as reached, even where they aren't.
inline fn Forest.tally_reached(self) -> Int {
  var total = Int(@total)
  for number in @marks[..@mark_count] {
    (cell, tree) = (@cells[number], @trees[number])
    was_counted = ~if_out_of_reach(@cells[cell.parent].depth) | -i32(cell.place != off_route)
    tips = Int((tree.ways ^ tree.mark).count_ones() == 2) - Int(tree.ways.count_ones() == 1)
    is_counted = ~Int(if_out_of_reach(cell.depth))
    total += ((tree.tally + tips * one_tip) & is_counted) - (tree.tally & was_counted)
  }

  total
}

inline fn Forest.counts(self, total: Int, length: Int) -> Counts {
  tips = tips_in(total) - Int(@new_ways(@start).count_ones() == 1)
  Counts { length: 2 * length, dead_ends: max(tips - 1, 0), reachable: 2 * cells_in(total) - 1 }
}

inline fn Forest.new_ways(self, cell: Int) -> u8 {
  (@trees[cell].ways ^ @trees[cell].mark) & all_ways
}

// Returns the depth of the farthest cell. Only a tree that's near the deepest mark could have it.
inline fn Forest.find_summit(edit self, deepest: Int) -> Int {
  var length = Int(@cells[deepest].depth), summit = deepest, count = 0
  for cell in @marks[..@mark_count] {
    @spare[count] = cell
    count += Int(@cells[cell].depth > length - @tallest)
  }

  for number in @spare[..count] {
    cell = @cells[number]
    below = cell.depth + @height_below(number)
    if below > length { (length, summit) = (below, number) }

    // Nothing that hangs from the route is farther than its end.
    if steps_of(cell.links) <= 1 or cell.place == @route.size - 1 { continue }
    toward = @along_route(cell)
    for back in 1..min(steps_of(cell.links), Int(cell.depth) + @tallest - length) {
      root = @route[cell.place + back * toward]
      depth = Int(cell.depth) - back + @trees[root].height - 1
      if depth > length { (length, summit) = (depth, root) }
    }
  }

  @summit = u16(summit)
  length
}

// Returns 1 or -1, for the direction of a marked cell's link along the route.
inline fn Forest.along_route(self, cell: Cell) -> Int {
  if @cells[end_of(cell.links)].place > cell.place { 1 } else { -1 }
}

// Returns the height of the tree that's one step this way, or 0 if that cell is blocked off, marked
// or on the route.
inline fn Forest.height_toward(self, cell: Int, way: Int) -> Int {
  if_open = -Int((@new_ways(cell) >> way) & 1)
  next = (cell + @lines.step(way)) & if_open
  Int(@trees[next].height) & -Int((u16(@trees[next].mark) | ~@cells[next].place) == 0)
}

inline fn Forest.height_below(self, cell: Int) -> Int {
  var most = 0
  for way in 0..6 { most = max(most, @height_toward(cell, way)) }
  most
}

fn Forest.farthest(self) -> Int {
  var cell = Int(@summit)
  below = @height_below(cell)
  for height in reverse 1..=below {
    var way = 0
    while @height_toward(cell, way) != height { way += 1 }
    cell += @lines.step(way)
  }

  cell
}

// Makes the way to a marked goal the route, and hangs every other marked cell from its link.
inline fn Forest.rehang(edit self, goal: Int) {
  var stop = goal
  while stop != nowhere {
    @trees[stop].mark |= on_new_route
    stop = end_of(@cells[stop].links)
  }

  // Each tally is cut down to what hangs by cells that aren't marked, and then built up again.
  @tallies.clear()
  for cell in @marks[..@mark_count] { @tallies.push(@trees[cell].tally) }
  for index, cell in @marks[..@mark_count] {
    parent = @cells[cell].parent
    @trees[parent].tally -= @tallies[index] & -i32(parent != nowhere)
  }

  for turn in 0..@mark_count {
    number = @order[turn]
    cell = copy @cells[number]
    (ways, is_on_route) = (@new_ways(number), @trees[number].mark >= on_new_route)
    tips = i32(ways.count_ones() == 1) - i32(@trees[number].ways.count_ones() == 1)
    @trees[number] = Tree {
      tally: @trees[number].tally + tips * one_tip,
      height: u16(@height_below(number) + 1),
      ways,
      mark: 0,
    }

    var top = number
    if steps_of(cell.links) > 1 {
      if is_on_route { @move_stretch(cell) } else { top = @hang_stretch(number) }
    }

    if_off_route = Int(is_on_route) - 1
    parent = end_of(cell.links) & if_off_route
    @cells[top].parent = u16(parent)
    @cells[top].links = link(parent, 1)
    @trees[parent].tally += @trees[top].tally & -i32(parent != nowhere)
    @cells[number].place = u16((cell.depth | if_off_route) & off_route)
    @spare[cell.depth & ~if_off_route] = number  // The start comes last, and so gets place 0.
    @tallest = max(@tallest, @trees[top].height)
  }

  @route.clear()
  @route.extend(@spare[..=@cells[goal].depth])
}

// Copies the stretch of route that leads to this cell into its new place, in `spare`.
inline fn Forest.move_stretch(edit self, cell: Cell) {
  (count, is_reversed) = (steps_of(cell.links) - 1, @along_route(cell) > 0)
  first = cell.depth - count
  edit moved = @spare[first..][..count]
  moved.copy_from(
    @route[(if is_reversed { cell.place + 1 } else { cell.place - count })..][..count]
  )
  if is_reversed { moved.reverse() }
  if is_reversed or cell.place != cell.depth {
    for offset, number in moved { @cells[number].place = u16(first + offset) }
  }
}

// Makes a branch of the stretch of route that leads to this cell, and returns the branch's top.
fn Forest.hang_stretch(edit self, bottom: u16) -> u16 {
  cell = copy @cells[bottom]
  toward = @along_route(cell)
  var top = bottom
  for back in 1..steps_of(cell.links) {
    next = @route[cell.place + back * toward]
    (@cells[top].parent, @cells[top].links, @cells[next].place) = (next, link(next, 1), off_route)
    @trees[next].tally += @trees[top].tally
    @trees[next].height = max(@trees[next].height, @trees[top].height + 1)
    top = next
  }

  top
}
