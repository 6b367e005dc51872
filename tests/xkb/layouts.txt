key us de fr cz dvorak (without and with Shift, and ∅ for no character)
00  `~ ∅° ²~ ;∅ `~
01  1! 1! &1 +1 1!
02  2@ 2" é2 ě2 2@
03  3# 3§ "3 š3 3#
04  4$ 4$ '4 č4 4$
05  5% 5% (5 ř5 5%
06  6^ 6& -6 ž6 6^
07  7& 7/ è7 ý7 7&
08  8* 8( _8 á8 8*
09  9( 9) ç9 í9 9(
0a  0) 0= à0 é0 0)
0b  -_ ß? )° =% [{
0c  =+ ∅∅ =+ ∅∅ ]}
10  qQ qQ aA qQ '"
11  wW wW zZ wW ,<
12  eE eE eE eE .>
13  rR rR rR rR pP
14  tT tT tT tT yY
15  yY zZ yY zZ fF
16  uU uU uU uU gG
17  iI iI iI iI cC
18  oO oO oO oO rR
19  pP pP pP pP lL
1a  [{ üÜ ∅∅ ú/ /?
1b  ]} +* $£ )( =+
1c  \| #' *µ ∅' \|
20  aA aA qQ aA aA
21  sS sS sS sS oO
22  dD dD dD dD eE
23  fF fF fF fF uU
24  gG gG gG gG iI
25  hH hH hH hH dD
26  jJ jJ jJ jJ hH
27  kK kK kK kK tT
28  lL lL lL lL nN
29  ;: öÖ mM ů" sS
2a  '" äÄ ù% §! -_
30  zZ yY wW yY ;:
31  xX xX xX xX qQ
32  cC cC cC cC jJ
33  vV vV vV vV kK
34  bB bB bB bB xX
35  nN nN nN nN bB
36  mM mM ,? mM mM
37  ,< ,; ;. ,? wW
38  .> .: :/ .: vV
39  /? -_ !§ -_ zZ
3a  <> <> <> \| <>
