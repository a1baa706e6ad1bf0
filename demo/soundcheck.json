{
  "gains": {
    "vocal": 20.0,
    "kick": 5
  },
  "foh": {
    "vocal/fader": -10,
    "vocal/mute": true
  },
  "monitor": {
    "wedge1/vocal": -20
  },
  "broadcast": {
    "vocal/fader": -30
  }
}
