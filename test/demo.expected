4 stretches are overdue.
Return trip for 18.00 m of curb:
  Elm, left side, 24.00 to 30.00 m: never swept
  Oak, right side, 43.00 to 50.00 m: last swept on day 7
  North Oak, right side, 0.00 to 2.00 m: last swept on day 7
  North Oak, right side, 2.00 to 5.00 m: last swept on day 14
Missed repeatedly:
  Elm, left side, 24.00 to 30.00 m: 3 times
