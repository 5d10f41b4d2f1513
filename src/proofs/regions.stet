part of regions

proof fn one_region_is_listed_alone(jumps: [Vector], board: Board, regions: [Region]) {
  require is_split(jumps, board, regions)
  claim (regions.size == 1) == is_one_region(jumps, board)

  if regions.size > 1 {
    // If the second region had the first one's first square, it would have to start no later.
    prove not regions[1].has(regions[0][0])
  }
}

// A route never leaves its class, so a region's first square stands for all of it.
proof fn classes_go_by_firsts(jumps: [Vector], lattice: Lattice, board: Board, regions: [Region]) {
  require not board.is_cylinder
  require lattice.describes(jumps), every region in regions { is_region(jumps, board, region) }
  claim every region in regions {
    every other_region in regions {
      every one in region {
        every other in other_region {
          share_class(jumps, one, other) == share_class(jumps, region[0], other_region[0])
        }
      }
    }
  } by {
    route_stays_in_class(jumps, lattice, board, region[0], one)

    // The same goes for the other region.
    route_stays_in_class(jumps, lattice, board, other_region[0], other)
    ends_can_move(lattice, region[0], one, other_region[0], other)
  }
}

proof fn ends_can_move(lattice: Lattice, a: Square, one: Square, b: Square, other: Square) {
  require lattice.has(offset_between(a, one)), lattice.has(offset_between(b, other))
  claim lattice.has(offset_between(one, other)) == lattice.has(offset_between(a, b))

  has_difference(lattice, offset_between(a, a), offset_between(b, other))
  if lattice.has(offset_between(a, b)) {
    has_difference(lattice, offset_between(a, b), offset_between(a, one))
  }

  if lattice.has(offset_between(one, other)) {
    has_difference(lattice, offset_between(one, other), offset_between(one, a))
  }
}

proof fn firsts_are_a_sample(
  jumps: [Vector],
  board: Board,
  regions: [Region],
  earliest: [Size],
  numbers: [Size],
) {
  require is_split(jumps, board, regions), are_earliest(jumps, regions, earliest)
  require every number: Size { numbers.has(number) == earliest.has(number) }
  require numbers.all_distinct(number => number)
  claim any sample: Sample {
    sample.has_each_class_once(jumps, board) and sample.squares.size == numbers.size
  }

  prove every number in numbers { number < regions.size and earliest[number] == number }

  spec firsts = Sample { squares: numbers.map(number => regions[number][0]) }
  prove every at, region in regions {
    every square in region {
      any one in firsts.squares { share_class(jumps, one, square) }
    }
  } by {
    prove numbers.has(earliest[at])
    prove firsts.squares.has(regions[earliest[at]][0])
    prove share_class(jumps, regions[earliest[at]][0], square)
  }

  prove every j in 0..numbers.size {
    every i in 0..j { not share_class(jumps, firsts.squares[i], firsts.squares[j]) }
  } by {
    prove earliest[numbers[i]] != earliest[numbers[j]]
  }

  prove firsts.has_each_class_once(jumps, board)
}
