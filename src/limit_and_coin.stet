// The two names that a settlement uses, though they aren't written there, and needn't be defined.
import ./formula { Name }

pub const limit_name = Name { text: "repayment limit", key: "repayment limit" }
pub const coin_name = Name { text: "smallest coin", key: "smallest coin" }

pub const settlement_names: List<Name> = [limit_name, coin_name]
