import ./by_hand { cartridge }

test "a listing has the bytes, the cycles and where each jump goes" {
  rom = cartridge(
    [:count(3, 5), :wait(0), :jump(2), :wait(1)],
    [:paint(:flip, 24), :bump(24, 65_535)],
  )
  expect text(timing.check(rom, timing.Pace { period: 19, update: 7, gap: 12 })).lines() == [
    "addr  bytes           at cycle  instruction",
    "0044  08 03 05 00     loop 0    count    r3, 004d",
    "0048  01 00           loop 2    wait     1",
    "004a  06 02 00        loop 3    jump     004f",
    "004d  01 01           loop 3    wait     2",
    "004f  0a f2 ff        loop 5    swap     0044",
    "",
    "0052  0c 02 18        gap 0     paint    flip, r24",
    "0055  04 18 ff ff     gap 8     bump     r24, -1",
    "0059  0a f6 ff        gap 10    swap     0052",
    "",
  ]
}
