import ./shorthand { curve }

expect read_aloud(curve(9, -90, growth: -2)) == "Walk 9 curving 90° left, then 2 shorter each time"
