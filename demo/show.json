{
  "owners": {"vocal": "foh", "kick": "monitor"},
  "desks": {
    "foh": {
      "gains": {"vocal": 31.5, "kick": 11},
      "controls": {"vocal/fader": -3, "vocal/mute": false}
    },
    "monitor": {"gains": {"vocal": 40, "kick": 12}, "controls": {"wedge1/vocal": -6}},
    "broadcast": {"gains": {"vocal": 25}, "controls": {"vocal/fader": 0}}
  }
}
