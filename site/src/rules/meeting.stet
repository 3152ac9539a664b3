import ./board { Board }
import ./bylaws { Bylaws }

// Everything that the secretary has entered.
pub data Meeting { motion: Text = "", board: Board, bylaws: Bylaws = Bylaws {} }
