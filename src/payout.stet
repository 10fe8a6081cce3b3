// The money that growers are sent.
import ./pay { Money }

// What a payout keeps toward its grower's debt, and what it sends. It never keeps over a quarter.
pub data Split { recovered: Money, amount: Money } where 0 <= recovered.units <= amount.units / 3
