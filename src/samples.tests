// A small show that the tests share.

// Each desk has its own idea of both gains, so it shows whose was used.
pub const show = """
  \{
    "owners": \{"vocal": "foh", "kick": "monitor"},
    "desks": \{
      "foh": \{"gains": \{"vocal": 31.50, "kick": 11}, "controls": \{"fader": -3}},
      "monitor": \{"gains": \{"vocal": 32, "kick": 12}, "controls": \{"fader": -6}},
      "broadcast": \{"gains": \{"vocal": 33, "kick": 13}, "controls": \{"mute": false}}
    }
  }
  """
