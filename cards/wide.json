{
  "width": 800,
  "height": 560,
  "theme": "night",
  "seconds": 24,
  "seed": 5,
  "greeting": {"text": "Peace and joy this winter", "x": 170, "y": 195, "width": 460, "height": 80},
  "mix": {"seeds": 12, "leaves": 16, "flakes": 1300},
  "wind": {"breeze": 0, "gusts": 45, "around": 150},
  "ground": 28,
  "branches": [
    [[-18, 91], [6, 96], [31, 97], [55, 94], [81, 89], [108, 83], [137, 79],
     [168, 78], [200, 81], [200, 83], [168, 83], [138, 86], [110, 92], [84, 99],
     [58, 106], [32, 111], [5, 113], [-22, 109]],
    [[72, 96], [90, 111], [108, 123], [127, 133], [148, 141], [172, 145], [172, 147],
     [148, 144], [126, 137], [106, 128], [86, 116], [68, 102]]
  ],
  "ledges": [
    [[305, 472], [319, 472], [319, 535], [305, 535]],
    [[481, 472], [495, 472], [495, 535], [481, 535]],
    [[280, 460], [520, 460], [520, 473], [280, 473]]
  ]
}
