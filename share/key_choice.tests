const down_three = KeyChoice { shift: -3, revision: 1 }

expect down_three.after_choosing(-3) == down_three
expect down_three.after_choosing(-2) == KeyChoice { shift: -2, revision: 2 }
expect down_three.after_choosing(none) == KeyChoice { shift: none, revision: 2 }

expect down_three.after_rewrite(-2) == KeyChoice { shift: -1, revision: 2 }
expect down_three.after_rewrite(69) == KeyChoice { shift: -72, revision: 2 }
expect down_three.after_rewrite(70) is none
expect KeyChoice {}.after_rewrite(-2) == KeyChoice { shift: none, revision: 1 }
