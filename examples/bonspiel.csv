game,team,hammer,1,2,3,4,5,6,7,8,9,10,total
Draw 1A,Aitken,,1,1,1,0,0,1,1,0,2,,7
Draw 1A,Laidlaw,*,0,0,0,2,1,0,0,2,0,,5
Draw 1B,Brodie,*,0,1,0,1,0,0,0,X,,,2
Draw 1B,Kerr,,0,0,0,0,3,0,3,X,,,6
Draw 1C,Cowan,,0,2,0,0,2,0,0,1,0,0,5
Draw 1C,Jardine,*,3,0,1,0,0,0,1,0,0,2,7
Draw 1D,Dalgleish,,0,1,0,1,0,0,0,X,,,2
Draw 1D,Imrie,*,2,0,1,0,0,0,3,X,,,6
Draw 1E,Erskine,,4,3,1,0,1,0,1,X,,,10
Draw 1E,Hay,*,0,0,0,3,0,1,0,X,,,4
Draw 1F,Forsyth,*,2,0,0,0,0,0,3,X,,,5
Draw 1F,Galloway,,0,0,0,1,0,0,0,X,,,1
Draw 2A,Aitken,*,1,1,0,0,1,0,0,X,,,3
Draw 2A,Kerr,,0,0,2,3,0,0,2,X,,,7
Draw 2B,Laidlaw,,0,1,0,0,0,1,0,X,,,2
Draw 2B,Jardine,*,1,0,0,1,2,0,3,X,,,7
Draw 2C,Brodie,*,0,0,1,0,2,0,5,X,,,8
Draw 2C,Imrie,,0,1,0,2,0,1,0,X,,,4
Draw 2D,Cowan,*,1,0,1,3,0,1,2,X,,,8
Draw 2D,Hay,,0,1,0,0,0,0,0,X,,,1
Draw 2E,Dalgleish,,4,0,0,0,2,0,0,1,,,7
Draw 2E,Galloway,*,0,0,1,3,0,2,0,0,,,6
Draw 2F,Erskine,,0,0,1,0,0,0,2,0,,,3
Draw 2F,Forsyth,*,1,1,0,1,0,0,0,1,,,4
Draw 3A,Aitken,,0,2,2,0,2,1,0,1,,,8
Draw 3A,Jardine,*,1,0,0,2,0,0,1,0,,,4
Draw 3B,Kerr,*,0,1,0,0,0,1,2,1,0,,5
Draw 3B,Imrie,,1,0,1,1,2,0,0,0,2,,7
Draw 3C,Laidlaw,,0,0,0,1,1,0,1,1,,,4
Draw 3C,Hay,*,0,0,2,0,0,1,0,0,,,3
Draw 3D,Brodie,,0,1,0,0,1,0,0,X,,,2
Draw 3D,Galloway,*,1,0,4,0,0,2,1,X,,,8
Draw 3E,Cowan,*,1,2,0,0,1,0,0,1,,,5
Draw 3E,Forsyth,,0,0,1,0,0,2,0,0,,,3
Draw 3F,Dalgleish,,0,0,0,1,0,1,0,X,,,2
Draw 3F,Erskine,*,2,2,0,0,2,0,5,X,,,11
Draw 4A,Aitken,*,2,2,0,1,0,0,2,X,,,7
Draw 4A,Imrie,,0,0,2,0,1,0,0,X,,,3
Draw 4B,Jardine,*,2,0,1,4,0,0,0,0,,,7
Draw 4B,Hay,,0,4,0,0,0,2,1,1,,,8
Draw 4C,Kerr,*,0,0,1,0,0,0,X,X,,,1
Draw 4C,Galloway,,1,1,0,3,1,1,X,X,,,7
Draw 4D,Laidlaw,,2,0,0,0,3,0,0,0,,,5
Draw 4D,Forsyth,*,0,0,2,0,0,1,0,0,,,3
Draw 4E,Brodie,*,2,3,1,0,1,0,2,0,,,9
Draw 4E,Erskine,,0,0,0,4,0,5,0,2,,,11
Draw 4F,Cowan,*,2,0,1,0,0,2,0,1,,,6
Draw 4F,Dalgleish,,0,2,0,0,0,0,0,0,,,2
Draw 5A,Aitken,,0,0,1,0,1,0,0,X,,,2
Draw 5A,Hay,*,1,0,0,3,0,1,1,X,,,6
Draw 5B,Imrie,,0,1,0,1,0,0,0,X,,,2
Draw 5B,Galloway,*,2,0,1,0,2,1,1,X,,,7
Draw 5C,Jardine,*,0,1,0,1,0,2,1,1,,,6
Draw 5C,Forsyth,,1,0,2,0,1,0,0,0,,,4
Draw 5D,Kerr,*,0,1,0,2,0,1,0,2,,,6
Draw 5D,Erskine,,2,0,1,0,1,0,1,0,,,5
Draw 5E,Laidlaw,,0,4,1,0,1,1,0,2,,,9
Draw 5E,Dalgleish,*,3,0,0,2,0,0,1,0,,,6
Draw 5F,Brodie,,0,1,1,0,0,2,0,1,,,5
Draw 5F,Cowan,*,2,0,0,0,1,0,0,0,,,3
Draw 6A,Aitken,*,0,0,0,0,0,2,0,X,,,2
Draw 6A,Galloway,,1,1,3,0,0,0,2,X,,,7
Draw 6B,Hay,,2,0,1,0,1,0,0,4,,,8
Draw 6B,Forsyth,*,0,3,0,2,0,0,2,0,,,7
Draw 6C,Imrie,*,1,1,0,0,2,4,0,0,,,8
Draw 6C,Erskine,,0,0,2,2,0,0,1,1,,,6
Draw 6D,Jardine,*,0,0,4,0,0,2,1,0,,,7
Draw 6D,Dalgleish,,0,2,0,0,2,0,0,1,,,5
Draw 6E,Kerr,,0,3,0,4,1,0,4,X,,,12
Draw 6E,Cowan,*,2,0,1,0,0,3,0,X,,,6
Draw 6F,Laidlaw,*,1,0,0,1,3,2,X,X,,,7
Draw 6F,Brodie,,0,1,0,0,0,0,X,X,,,1
Draw 7A,Aitken,,1,1,0,0,2,0,0,2,,,6
Draw 7A,Forsyth,*,0,0,1,0,0,2,1,0,,,4
Draw 7B,Galloway,*,1,1,0,0,2,0,0,2,,,6
Draw 7B,Erskine,,0,0,2,0,0,3,2,0,,,7
Draw 7C,Hay,,2,0,0,0,1,0,1,0,,,4
Draw 7C,Dalgleish,*,0,2,2,0,0,2,0,4,,,10
Draw 7D,Imrie,*,2,1,0,1,0,0,0,1,1,,6
Draw 7D,Cowan,,0,0,2,0,1,1,1,0,0,,5
Draw 7E,Jardine,,0,1,0,2,0,0,0,X,,,3
Draw 7E,Brodie,*,2,0,2,0,2,0,2,X,,,8
Draw 7F,Kerr,,0,0,0,0,1,2,0,X,,,3
Draw 7F,Laidlaw,*,2,3,0,0,0,0,2,X,,,7
