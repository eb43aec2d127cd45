test "a change's name reads back" (id: ChangeId) { expect ChangeId.parse("{id}") == id }

test "other spellings name no change" {
  text = each("claims", "claims-", "claims-0", "claims-07", "claims-+7", "claims--7", "claim-7")
  expect ChangeId.parse(text) is none
}

expect ChangeId.parse("claims-9223372036854775808") is none
expect "{Point { policies: 3, payments: 1 }}" == "policies-3 claims-0 payments-1"
