// Proofs about sales.
part of sales

// Nothing calls this. It's the proof that **marking a return as faulty never gets less from it:**
// as much money, as many points restored and the same coupons. Any more earned points that it loses
// are worth no more than the extra money.
pub fn faulty_never_gets_less(sale: Sale, id: TransactionId, returned: [Sku]) -> ProofOnly<Bool> {
  claim if succeeds { result }

  var unmarked = copy sale, marked = copy sale
  ordinary = unmarked.take_back(id, returned, :ordinary)
  faulty = marked.take_back(id, returned, :faulty)
  proof_only(
    faulty.kept == ordinary.kept
      and faulty.refund.yen >= ordinary.refund.yen
      and faulty.refund.restored >= ordinary.refund.restored
      and faulty.refund.yen - faulty.refund.points >= ordinary.refund.yen - ordinary.refund.points
      and every code: Code {
        faulty.refund.coupons.has(code) == ordinary.refund.coupons.has(code)
      }
  )
}
