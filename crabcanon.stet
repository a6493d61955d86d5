// A variable-length code that decodes from either end, so that one packed strip of notes can be
// played forwards and backwards at once.

pub module

import ./src/clash
import ./src/code
import ./src/codeword
import ./src/head
import ./src/music_box
import ./src/note
import ./src/pack
import ./src/strip

pub type Note = note.Note
pub type Pitch = note.Pitch
pub type Ticks = note.Ticks

pub type Codeword = codeword.Codeword
pub type WordSize = codeword.WordSize

pub type Code = code.Code
pub type Clash = clash.Clash
pub type NoRoom = code.NoRoom
pub type UnknownNote = pack.UnknownNote

pub type Strip = strip.Strip
pub type WrongSize = strip.WrongSize

pub type ForwardHead = head.ForwardHead
pub type BackwardHead = head.BackwardHead
pub type NoCodeword = head.NoCodeword

pub type MusicBox = music_box.MusicBox
pub type Time = music_box.Time
pub type Voice = music_box.Voice
pub type Strike = music_box.Strike
pub type Sounding = music_box.Sounding
pub type Sound = music_box.Sound
pub type Damage = music_box.Damage
pub type Bookmark = music_box.Bookmark
pub type WrongBookmark = music_box.WrongBookmark
