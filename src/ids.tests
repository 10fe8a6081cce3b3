const change = "0123456789abcdXXXXXXXXXXXXXXXXXX"

expect payment_id(change, "ffffffffffffffff01YYYYYYYYYYYYYY") == "0123456789abcdffffffffffffffff01"
expect payout_id(change, "ann") == "0123456789abcdann"
