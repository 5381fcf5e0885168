; Korobeiniki ("The Pedlars"), a Russian folk song. A step is 5 frames, and a bar is 80.
tempo 150

voice lead 50
voice echo 12
voice bass 30

lead  E5 -  -  -  B4 -  C5 -  D5 -  E5 D5 C5 -  B4 -  | A4 -  -  -  A4 -  C5 -  E5 -  -  -  D5 -  C5 -
echo  B4 -  -  -  G#4 - A4 -  B4 -  -  -  A4 -  G#4 - | E4 -  -  -  E4 -  A4 -  C5 -  -  -  B4 -  A4 -
bass  E2 -  E3 -  E2 -  E3 -  E2 -  E3 -  E2 -  E3 -  | A2 -  A3 -  A2 -  A3 -  A2 -  A3 -  A2 -  A3 -

lead  B4 -  -  -  -  -  C5 -  D5 -  -  -  E5 -  -  -  | C5 -  -  -  A4 -  -  -  A4 -  -  -  .  .  .  .
echo  G#4 - E4 -  G#4 - A4 -  B4 -  -  -  G#4 - -  -  | A4 -  -  -  E4 -  -  -  E4 -  -  -  .  .  .  .
bass  G#2 - G#3 - G#2 - G#3 - E2 -  E3 -  E2 -  E3 -  | A2 -  A3 -  A2 -  A3 -  A2 -  A3 -  B2 -  C3 -

lead  .  .  D5 -  -  -  F5 -  A5 -  -  -  G5 -  F5 -  | E5 -  -  -  -  -  C5 -  E5 -  -  -  D5 -  C5 -
echo  .  .  F4 -  -  -  A4 -  C5 -  C5 C5 B4 -  A4 -  | G4 -  -  -  -  -  E4 -  G4 -  A4 G4 F4 -  E4 -
bass  D3 -  D2 -  .  .  D2 -  .  .  D2 -  A2 -  F2 -  | C2 -  C3 -  .  .  C3 -  C2 -  G2 -  G2 -  .  .

lead  B4 -  -  -  B4 -  C5 -  D5 -  -  -  E5 -  -  -  | C5 -  -  -  A4 -  -  -  A4 -  -  -  -  -  -  .
echo  G#4 - E4 -  G#4 - A4 -  B4 -  G#4 - B4 -  G#4 - | A4 -  -  -  E4 -  -  -  C4 -  -  -  -  -  -  .
bass  B2 -  B3 -  .  .  B3 -  .  .  E3 -  .  .  G#3 - | A2 -  E3 -  A2 -  E3 -  A2 -  -  -  -  -  -  .
