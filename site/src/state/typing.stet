// What she has typed that isn't in force. None of it is saved, or kept in a step of Undo.
import ../rules/counts { Counts }

// An edit that isn't entered yet, in the field with this label. Any other change drops it.
pub data Draft { label: Text, text: Text }
pub var draft: Draft? = none

// Entered counts that don't add up. The meeting keeps the last ones that did.
pub var unfinished: Counts? = none

pub fn set_draft(label: Str, text: Str) { @draft = Draft { label, text } }
pub fn drop_draft() { @draft = none }

pub fn set_unfinished(counts: Counts) {
  @unfinished = counts
  @draft = none
}

// Leaves every field showing what's in force.
pub fn discard() {
  @unfinished = none
  @draft = none
}
