{
  "width": 800,
  "height": 560,
  "theme": "night",
  "seconds": 26,
  "seed": 3,
  "greeting": {"text": "Season's\nGreetings", "x": 275, "y": 215, "width": 250, "height": 125},
  "mix": {"seeds": 14, "leaves": 10, "flakes": 1200},
  "wind": {"breeze": -6, "gusts": 70},
  "ground": 28,
  "branches": [
    [[814, 159], [789, 144], [765, 134], [741, 128], [717, 124], [692, 122], [665, 119],
     [638, 116], [608, 110], [577, 100], [544, 85], [546, 83], [579, 96], [610, 103],
     [639, 107], [666, 109], [692, 109], [718, 110], [744, 112], [770, 117], [798, 126],
     [826, 141]],
    [[702, 119], [690, 101], [676, 86], [661, 72], [644, 60], [625, 49], [625, 47],
     [646, 57], [664, 69], [680, 82], [695, 97], [708, 115]],
    [[816, 337], [796, 328], [775, 322], [755, 319], [734, 317], [712, 316], [689, 312],
     [665, 307], [639, 297], [641, 295], [666, 302], [690, 306], [712, 308], [734, 308],
     [756, 308], [777, 310], [800, 314], [824, 323]],
    [[-18, 121], [6, 126], [31, 127], [55, 124], [81, 119], [108, 113], [137, 109],
     [168, 108], [200, 111], [200, 113], [168, 113], [138, 116], [110, 122], [84, 129],
     [58, 136], [32, 141], [5, 143], [-22, 139]],
    [[72, 126], [90, 141], [108, 153], [127, 163], [148, 171], [172, 175], [172, 177],
     [148, 174], [126, 167], [106, 158], [86, 146], [68, 132]]
  ],
  "ledges": [
    [[250, 205], [400, 165], [550, 205], [550, 215], [250, 215]],
    [[255, 215], [267, 215], [267, 535], [255, 535]],
    [[533, 215], [545, 215], [545, 535], [533, 535]],
    [[255, 340], [545, 340], [545, 350], [255, 350]],
    [[-10, 452], [160, 452], [160, 464], [-10, 464]],
    [[-10, 464], [150, 464], [150, 534], [-10, 534]],
    [[640, 470], [810, 470], [810, 482], [640, 482]],
    [[650, 482], [810, 482], [810, 534], [650, 534]]
  ]
}
