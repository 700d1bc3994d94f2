title: Colors of the rainbow, from the outside in

Red -> Orange -> Yellow -> Green -> Blue -> Indigo -> Violet
