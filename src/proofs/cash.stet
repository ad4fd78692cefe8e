// Totals that can each be paid in coins can be paid in coins together.
part of cash

proof fn sum_is_in_coins(parts: [CashPay]) {
  decreases parts.size
  claim parts.sum(pay => pay.total.units) % 10 == 0

  if parts.size > 0 { sum_is_in_coins(parts[..parts.size - 1]) }
}
