// The game that's being played.

import storage
import ./record { Record, Settings, read_record }

var first_game = Record(Settings {}, Random.below(1_000_000_000))

live saved = storage.slot("game", @first_game, from_text: read_record)

pub live trip = @saved.value.replay() else panic("only playable games are read or saved")
