; A band on a stage, to go with pedlars.tune. A beat is 20 frames.

bitmap title
  ####..#####.#####.####..#####.####......####...###..#...#.####.
  #...#.#.....#.....#...#.#.....#...#.....#...#.#...#.##..#.#...#
  ####..####..####..####..####..####......####..#####.#.#.#.#...#
  #...#.#.....#.....#.....#.....#..#......#...#.#...#.#..##.#...#
  ####..#####.#####.#.....#####.#...#.....####..#...#.#...#.####.

bitmap singer
  ................
  ................
  ....######......
  ...#......#.....
  ...#.#..#.#.....
  ...#......#.....
  ...#..##..#..##.
  ...#......#..##.
  ....######...#..
  .....####....#..
  ...#########.#..
  ..#..####...##..
  ..#..####....#..
  .....#..#....#..
  .....#..#....#..
  ....##..##..###.

bitmap singer_up
  ....######......
  ...#......#.....
  ...#.#..#.#.....
  ...#......#.....
  #..#.####.#.....
  #..#.####.#.....
  .#.#......#..##.
  .#..######...##.
  ..#..####....#..
  ...#########.#..
  .....####...##..
  .....####....#..
  .....#..#....#..
  ....#....#...#..
  ....#....#...#..
  ...##....##.###.

bitmap drummer
  ................
  .....######.....
  #...#......#....
  .#..#.#..#.#....
  ..#.#......#....
  ..#.#.####.#....
  ...#.######.....
  ....#########...
  ......####...#..
  ............#...
  ..############..
  ..#.#..##..#.#..
  ..##.##..##.##..
  ..############..
  ...#........#...
  ..##........##..

bitmap drummer_2
  ................
  .....######.....
  ....#......#...#
  ....#.#..#.#..#.
  ....#......#.#..
  ....#.####.#.#..
  .....######.#...
  ...#########....
  ..#...####......
  ...#............
  ..############..
  ..#.#..##..#.#..
  ..##.##..##.##..
  ..############..
  ...#........#...
  ..##........##..

bitmap bassist
  ................
  ................
  ...######.......
  ..#......#....##
  ..########....##
  ..#.#..#.#...#..
  ..#......#..#...
  ...######..#....
  ....####..#.....
  ..#.######......
  .#.####.##......
  ..###..###......
  ...######.......
  ....#..#........
  ....#..#........
  ...##..##.......

bitmap bassist_up
  ...######.......
  ..#......#......
  ..########......
  ..#.#..#.#......
  ..#..##..#......
  ...######.......
  ....####........
  ..########....##
  .#.####.########
  ..###..###......
  ...######.......
  ....####........
  ....#..#........
  ...#....#.......
  ...#....#.......
  ..##....##......

bitmap note
  ..##.
  ..#.#
  ..#..
  ###..
  ###..

; The stage
job banner   from   0 by  10  box dark 0 0 128 11
job title    from   0 by  10  sprite light title 32 3
job floor    from   0 by  10  box dark 0 56 128 8
job boards   from   0 by  10  line light 0 58 127 58
job beam     from   0 by  10  line dark 0 11 14 55
job beam     from   0 by  10  line dark 0 11 4 55
job beam     from   0 by  10  line dark 127 11 113 55
job beam     from   0 by  10  line dark 127 11 123 55

; The players move on the beat, and notes come and go above them.
job drummer  from   0 by  10  stamp drummer 56 40
job singer   from   0 by  10  stamp singer_up 26 40
job bassist  from   0 by  10  stamp bassist 88 40
job note     from   0 by  10  sprite flip note 22 28
job drummer  from  20 by  21  stamp drummer_2 56 40
job bassist  from  20 by  21  stamp bassist_up 88 40
job drummer  from  40 by  41  stamp drummer 56 40
job singer   from  40 by  41  stamp singer 26 40
job note     from  40 by  44  sprite flip note 33 20
job drummer  from  60 by  61  stamp drummer_2 56 40
job bassist  from  60 by  61  stamp bassist 88 40
job drummer  from  80 by  81  stamp drummer 56 40
job singer   from  80 by  81  stamp singer_up 26 40
job note     from  80 by  84  sprite flip note 44 24
job drummer  from 100 by 101  stamp drummer_2 56 40
job bassist  from 100 by 101  stamp bassist_up 88 40
job drummer  from 120 by 121  stamp drummer 56 40
job singer   from 120 by 121  stamp singer 26 40
job note     from 120 by 124  sprite flip note 55 16
job drummer  from 140 by 141  stamp drummer_2 56 40
job bassist  from 140 by 141  stamp bassist 88 40
job drummer  from 160 by 161  stamp drummer 56 40
job singer   from 160 by 161  stamp singer_up 26 40
job note     from 160 by 164  sprite flip note 66 28
job drummer  from 180 by 181  stamp drummer_2 56 40
job bassist  from 180 by 181  stamp bassist_up 88 40
job drummer  from 200 by 201  stamp drummer 56 40
job singer   from 200 by 201  stamp singer 26 40
job note     from 200 by 204  sprite flip note 77 20
job drummer  from 220 by 221  stamp drummer_2 56 40
job bassist  from 220 by 221  stamp bassist 88 40
job drummer  from 240 by 241  stamp drummer 56 40
job singer   from 240 by 241  stamp singer_up 26 40
job note     from 240 by 244  sprite flip note 88 24
job drummer  from 260 by 261  stamp drummer_2 56 40
job bassist  from 260 by 261  stamp bassist_up 88 40
job drummer  from 280 by 281  stamp drummer 56 40
job singer   from 280 by 281  stamp singer 26 40
job note     from 280 by 284  sprite flip note 99 16
job drummer  from 300 by 301  stamp drummer_2 56 40
job bassist  from 300 by 301  stamp bassist 88 40

; Flipping the whole screen takes nearly two frames, so these two are late.
job flash    from 310 by 311  box flip 0 0 128 64
job unflash  from 318 by 319  box flip 0 0 128 64

job drummer  from 320 by 321  stamp drummer 56 40
job singer   from 320 by 321  stamp singer_up 26 40
job note     from 320 by 324  sprite flip note 22 28
job drummer  from 340 by 341  stamp drummer_2 56 40
job bassist  from 340 by 341  stamp bassist_up 88 40
job drummer  from 360 by 361  stamp drummer 56 40
job singer   from 360 by 361  stamp singer 26 40
job note     from 360 by 364  sprite flip note 33 20
job drummer  from 380 by 381  stamp drummer_2 56 40
job bassist  from 380 by 381  stamp bassist 88 40
job drummer  from 400 by 401  stamp drummer 56 40
job singer   from 400 by 401  stamp singer_up 26 40
job note     from 400 by 404  sprite flip note 44 24
job drummer  from 420 by 421  stamp drummer_2 56 40
job bassist  from 420 by 421  stamp bassist_up 88 40
job drummer  from 440 by 441  stamp drummer 56 40
job singer   from 440 by 441  stamp singer 26 40
job note     from 440 by 444  sprite flip note 55 16
job drummer  from 460 by 461  stamp drummer_2 56 40
job bassist  from 460 by 461  stamp bassist 88 40
job drummer  from 480 by 481  stamp drummer 56 40
job singer   from 480 by 481  stamp singer_up 26 40
job note     from 480 by 484  sprite flip note 66 28
job drummer  from 500 by 501  stamp drummer_2 56 40
job bassist  from 500 by 501  stamp bassist_up 88 40
job drummer  from 520 by 521  stamp drummer 56 40
job singer   from 520 by 521  stamp singer 26 40
job note     from 520 by 524  sprite flip note 77 20
job drummer  from 540 by 541  stamp drummer_2 56 40
job bassist  from 540 by 541  stamp bassist 88 40
job drummer  from 560 by 561  stamp drummer 56 40
job singer   from 560 by 561  stamp singer_up 26 40
job note     from 560 by 564  sprite flip note 88 24
job drummer  from 580 by 581  stamp drummer_2 56 40
job bassist  from 580 by 581  stamp bassist_up 88 40
job drummer  from 600 by 601  stamp drummer 56 40
job singer   from 600 by 601  stamp singer 26 40
job note     from 600 by 604  sprite flip note 99 16
job drummer  from 620 by 621  stamp drummer_2 56 40
job bassist  from 620 by 621  stamp bassist 88 40
