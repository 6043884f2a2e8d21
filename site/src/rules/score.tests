// 42.5 seconds leaves 47.5, which is 950 points, and 480 cups are 960.
expect Score { ticks: 2555, cups: 480 }.points() == 1910
expect clock_text(2555) == "42.5 s"

// A cold bath still earns its cups.
expect Score { ticks: 1_000_000, cups: 300 }.points() == 600
expect warmth(0) == 1.0 and warmth(2700) == 0.5 and warmth(1_000_000) == 0.0
