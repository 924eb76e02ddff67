{
  "width": 800,
  "height": 560,
  "theme": "dusk",
  "seconds": 22,
  "seed": 7,
  "greeting": {"text": "Warm wishes\nfor the turning year", "x": 270, "y": 205, "width": 310, "height": 110},
  "mix": {"seeds": 140, "leaves": 320, "flakes": 0},
  "wind": {"breeze": 4, "gusts": 90},
  "ground": 30,
  "branches": [
    [[8, 555], [16, 512], [21, 468], [24, 424], [25, 379], [26, 333], [26, 286],
     [26, 238], [27, 188], [29, 138], [33, 86], [40, 33], [49, -22], [75, -18],
     [69, 36], [66, 88], [65, 139], [66, 188], [68, 237], [71, 284], [74, 331],
     [76, 378], [78, 425], [78, 471], [76, 518], [72, 565]],
    [[41, 182], [68, 163], [95, 151], [123, 143], [151, 138], [180, 134], [210, 130],
     [242, 126], [276, 118], [311, 107], [349, 91], [351, 93], [313, 112], [277, 125],
     [244, 134], [212, 141], [182, 146], [154, 152], [127, 159], [102, 168], [78, 181],
     [55, 198]],
    [[166, 141], [183, 120], [200, 102], [219, 86], [240, 69], [261, 51], [263, 53],
     [242, 72], [222, 89], [205, 106], [189, 125], [174, 145]],
    [[236, 130], [259, 136], [283, 143], [307, 149], [333, 152], [362, 151], [362, 153],
     [333, 155], [306, 153], [281, 147], [258, 141], [234, 136]],
    [[44, 363], [68, 347], [91, 337], [114, 332], [136, 329], [158, 327], [181, 324],
     [205, 318], [231, 309], [233, 311], [207, 323], [182, 331], [159, 336], [137, 340],
     [116, 345], [96, 351], [76, 362], [56, 377]],
    [[122, 332], [135, 313], [150, 297], [167, 283], [185, 269], [187, 271], [169, 286],
     [153, 300], [139, 316], [128, 336]],
    [[822, 128], [792, 133], [763, 132], [735, 129], [708, 124], [681, 119], [652, 114],
     [622, 112], [590, 113], [590, 111], [622, 107], [653, 108], [682, 110], [710, 114],
     [737, 117], [763, 119], [790, 117], [818, 112]],
    [[728, 125], [712, 140], [696, 152], [679, 161], [660, 167], [640, 171], [640, 169],
     [659, 164], [677, 157], [693, 148], [708, 136], [722, 121]]
  ],
  "ledges": [
    [[580, 455], [594, 455], [594, 535], [580, 535]],
    [[716, 455], [730, 455], [730, 535], [716, 535]],
    [[560, 443], [750, 443], [750, 456], [560, 456]],
    [[594, 492], [716, 492], [716, 499], [594, 499]]
  ]
}
