title: Opening the shop

Unlock the door -> Turn off the alarm -> Switch on the lights
  -> Count the till | Sweep the floor
  -> Flip the sign

# The coffee can be started in the dark.
Turn off the alarm -> Start the coffee -> Flip the sign
