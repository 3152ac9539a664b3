import json { Json }
import ./board { Board }
import ./bylaws { Bylaws }

// Everything that the secretary has entered.
pub data Meeting is Json { motion: Text = "", board: Board, bylaws: Bylaws = Bylaws {} }
