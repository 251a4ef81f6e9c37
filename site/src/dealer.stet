// Where a round's luck comes from. It's a port so that a test can know which pieces are diamonds.
import ./rules/round { Seeds }

pub port Dealer {
  seeds() -> Seeds
}

pub data RandomDealer {}

pub RandomDealer is Dealer {
  fn seeds(self) -> Seeds {
    Seeds { swirl: Random.below(1 << 48), diamonds: Random.below(1 << 48) }
  }
}
