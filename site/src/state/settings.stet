// The choices that are kept from one visit to the next.
import json { Json }
import storage
import ../rules/bellows { Loudness }
import ../rules/tuning { Tuning }

data Settings { tuning: Tuning = :g_c, loudness: Loudness = :medium }
Settings is Json

live saved = storage.slot("settings", Settings {})

pub live tuning = @saved.value.tuning
pub live loudness = @saved.value.loudness
pub live box = @tuning.buttons()

pub fn choose_tuning(chosen: Tuning) { @saved.change(it => it.tuning = chosen) }

pub fn choose_loudness(chosen: Loudness) { @saved.change(it => it.loudness = chosen) }
