import ./postage { Dollars }

// The postage for some mail, whether that's one customer's or a whole mailing's.
pub data Figures { pieces: Int, alone: Dollars, together: Dollars }

pub fn Figures.saved(self) -> Dollars { @alone - @together }

pub fn total(all: [Figures]) -> Figures {
  Figures {
    pieces: all.sum(it => it.pieces),
    alone: all.sum(it => it.alone),
    together: all.sum(it => it.together),
  }
}
