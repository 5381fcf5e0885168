; A ball, a pedlar and a baton, which move all through pedlars.tune. That lasts for 640 frames.

bitmap ball
  ..####..
  .######.
  ##..####
  ##.#####
  ########
  ########
  .######.
  ..####..

bitmap squashed
  ........
  ..####..
  .#..###.
  ########
  ########
  .######.
  ..####..
  ........

bitmap stride
  ..###..
  .#####.
  ..#.#..
  ..###..
  #..#..#
  .#####.
  ...#...
  ..#.#..
  .#...#.
  ##...##

bitmap step
  ..###..
  .#####.
  ..#.#..
  ..###..
  ...#...
  .#####.
  #..#..#
  ..#.#..
  ..#.#..
  .##.##.

job ceiling from 0 by 1 line dark 0 10 127 10
job floor   from 0 by 1 box dark 0 56 128 8

; These are flipped, so the ball can pass through the pedlar and leave him whole.
job ball   from 0 by 1 sprite flip ball 4 20 every 1 times 640 move 3 -2 bounce 0 11 128 45 erase then squashed
job pedlar from 0 by 1 sprite flip stride 0 46 every 5 times 128 move 2 0 bounce 0 46 128 10 erase then step

; It swings across once in each beat, which is 20 frames.
job baton from 0 by 1 line dark 23 8 25 1 every 2 times 320 move 8 0 bounce 23 1 83 8 erase
