5 stretches are overdue.
Return trip for 18.00 m of curb:
  Elm, left side, 24.00 to 30.00 m: never swept
  Oak, right side, 43.00 to 50.00 m: last swept on day 7
  North Oak, right side, 0.00 to 2.00 m: last swept on day 7
  North Oak, right side, 2.00 to 5.00 m: last swept on day 14
Missed repeatedly:
  Elm, left side, 24.00 to 30.00 m: 3 times

Driver's sheet for day 22, on map 6
Run 1 drives 400.00 m, and sweeps 13.00 m of curb:
1. Drive Elm from 200.00 to 0.00 m, and sweep
  Elm, left side, 24.00 to 30.00 m: never swept
2. Drive Oak from 0.00 to 50.00 m, and sweep
  Oak, right side, 43.00 to 50.00 m: last swept on day 7
3. Drive Pine from 0.00 to 150.00 m
Left over:
  North Oak, right side, 0.00 to 2.00 m: out of reach
  North Oak, right side, 2.00 to 5.00 m: out of reach
  Ash, right side, 0.00 to 0.30 m: too short
