import ./assembler { cartridge }

test "a listing has the bytes, the cycles and where each jump goes" {
  rom = cartridge(
    [:count(3, 5), :wait(0), :jump(2), :wait(1)],
    [:paint(:flip, 24), :bump(24, 65_535)],
  )
  expect text(timing.check(rom, timing.Pace { period: 19, update: 7, gap: 12 })).lines() == [
    "addr  bytes           at cycle  instruction",
    "0044  08 03 05 00     loop 0    count    r3, 004d",
    "0048  01 00           loop 2    wait     1",
    "004a  06 02 00        loop 3    jump     004f",
    "004d  01 01           loop 3    wait     2",
    "004f  0a f2 ff        loop 5    swap     0044",
    "",
    "0052  0c 02 18        gap 0     paint    flip, r24",
    "0055  04 18 ff ff     gap 8     bump     r24, -1",
    "0059  0a f6 ff        gap 10    swap     0052",
    "",
  ]
}

test "a listing has a subroutine once, however often it's called" {
  callers: List<Op> = [:call(84), :call(84), :wait(7), :swap(-11)]
  subroutine: List<Op> = [:load_byte(24, 31, 8), :shown(24, 2), :finish(24), :leave]
  rom = cartridge([:wait(4)], callers + subroutine)
  expect text(timing.check(rom, timing.Pace { period: 17, update: 7, gap: 10 })).lines()[4..] == [
    "0049  11 54 00        gap 0     call     0054",
    "004c  11 54 00        gap 0     call     0054",
    "004f  01 07           gap 0     wait     8",
    "0051  0a f5 ff        gap 8     swap     0049",
    "",
    "0054  0e 18 1f 08     gap 2     loadbyte r24, [r31 + 8]",
    "0058  0f 18 02 00     gap 5     shown    r24, 005e",
    "005c  10 18           gap 7     finish   r24",
    "005e  12              gap 8     leave",
    "",
  ]
}
