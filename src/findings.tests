fn excerpt_of(positions: [At]) -> List<At> { excerpt(positions.map(at => Mark { at, note: "" })) }

expect excerpt_of([7, 3, 3]) == [3, 4, 5, 6, 7]
expect excerpt_of([0, 5, 1_000_000]) == [0, 5, 1_000_000]
