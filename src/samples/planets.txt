title: The planets, from the Sun outward

Mercury -> Venus -> Earth -> Mars
  -> Jupiter -> Saturn -> Uranus -> Neptune
