// Ledgers that earlier versions of the program saved still open.
import codec
import server/scenarios { write_file }
import ../main { resend_and_accept, run_with_ledger, with_tool }
import ./expected { all_items }
import ./reports { contradicted, not_sent, read_report, sent_again, unknown_id }

fn restore(ledger: Str) {
  write_file("june.ledger", codec.from_base64(ledger) else panic("it's base64"))
}

// A program whose answers files had no refused rows saved this, with each kind of change that it
// had. The bank refused every file and then accepted p3. p1 and p2 were resent in file 4, and p5 in
// file 5. The last answers accepted p1, rejected p2 and p9, and then accepted p2.
const ledger_from_before_refused_rows = """
  cmVjb25jaWxlIGxlZGdlciAxCgAAAAAAAAEeERSB1IH2CaUDzDnYXV7CGUCcQnAxR0FubiBMZWUZYOpCcDJHQm8g
  Q2hlbhn7BEJwM0dDeSBEaWF6GdphQnA0SERpIEV2YW5zGUAfQnA1R0VkIEZvcmTCggcBYkJwMUJwMsKCBwJiQnAz
  QnA0woIHA2FCcDXBHs1iQnAxQnAywR7NYkJwM0JwNMEezWFCcDXBT7FiQnAxQnAywU+xYkJwM0JwNMFPsWFCcDXB
  3uiCbCgbqaEC2F3Wi0JwM8ANdkYtLWFja3PCggcEYkJwMUJwMsKCBwVhQnA1wR7NYkJwMUJwMsEezWFCcDXB3uiC
  bCgbqaYC2F3Wi0JwMcANdkJwMsDyT0JwOcDyT0JwM8ANdkJwMsANdkJwMcANdkYtLWFja3M=
  """

test "a ledger from before there were refused rows shows what it did" with scenarios {
  with_tool(() => {
    restore(ledger_from_before_refused_rows)
    expected = all_items(:accepted)
      .but(["p1", "p2"], :accepted, file: 4)
      .but(["p4"], :in_doubt)
      .but(["p5"], :sent, file: 5)
      .listing("p3", not_sent)
      .listing("p9", unknown_id)
      .listing("p2", contradicted)
    expect run_with_ledger("--wait 0s") == expected.result()
  })
}

test "a ledger from before there were refused rows takes them" with scenarios {
  with_tool(() => {
    restore(ledger_from_before_refused_rows)
    write_file("late.csv", "id,status,file\np5,refused,5\n")
    _ = run_with_ledger("--acks late.csv {resend_and_accept}")
    report = read_report(run_with_ledger().stdout)
    expect report.files == [4, 4, 2, 2, 6]
    expect report.states == ["accepted", "accepted", "accepted", "unsent", "accepted"]
  })
}

// A program whose answers files had no file column saved this, and took each refused row to be
// about its item's latest file. p1 and p5 were refused twice, and resent in files 4 and 5. The last
// answers were p9 refused, p1 refused, p2 accepted, p3 rejected and p3 refused.
const ledger_from_before_file_column = """
  cmVjb25jaWxlIGxlZGdlciAxCgAAAAAAAAEGu5E8VIH2CaUDzDnYXV7CGUCcQnAxR0FubiBMZWUZYOpCcDJHQm8g
  Q2hlbhn7BEJwM0dDeSBEaWF6GdphQnA0SERpIEV2YW5zGUAfQnA1R0VkIEZvcmTCggcBYkJwMUJwMsKCBwJiQnAz
  QnA0woIHA2FCcDXBHs1iQnAxQnAywR7NYkJwM0JwNMEezWFCcDXB+dGiAthdpM1CcDHAT7FCcDXAT7HCggcEYkJw
  MUJwNcEezWJCcDFCcDXB+dGiAthdpM1CcDXAT7FCcDHAT7HCggcFYkJwMUJwNcEezWJCcDFCcDXB+dGlAthdpM1C
  cDnAT7FCcDHAT7FCcDLAgCpCcDPAOJ5CcDPAT7E=
  """

test "a ledger from before the file column shows what it did, and lists the resent p1"
    with scenarios {
  with_tool(() => {
    restore(ledger_from_before_file_column)
    expected = all_items(:sent)
      .but(["p1"], :in_doubt, file: 5)
      .but(["p2"], :accepted)
      .but(["p3"], :rejected)
      .but(["p5"], :sent, file: 5)
      .listing("p9", unknown_id)
      .listing("p1", sent_again)
      .listing("p3", not_sent)
    expect run_with_ledger("--wait 0s") == expected.result()
  })
}

// A program with the file column saved this, before books.stet renamed its changes. p1 and p5 were
// refused, and resent in file 4. The last rows were p1 refused in file 4, p5 refused with no number
// and p3 rejected. p1 was then resent in file 5, and acknowledged.
const ledger_with_file_column = """
  cmVjb25jaWxlIGxlZGdlciAxCgAAAAAAAAEAmrxwzYH2CaUDzDnYXV7CGUCcQnAxR0FubiBMZWUZYOpCcDJHQm8g
  Q2hlbhn7BEJwM0dDeSBEaWF6GdphQnA0SERpIEV2YW5zGUAfQnA1R0VkIEZvcmTCggcBYkJwMUJwMsKCBwJiQnAz
  QnA0woIHA2FCcDXBHs1iQnAxQnAywR7NYkJwM0JwNMEezWFCcDXBGJ6iA9hdpM2p/UJwMcBPseBCcDXAT7HgwoIH
  BGJCcDFCcDXBHs1iQnAxQnA1wRieowPYXaTNqf1CcDHAT7EEQnA1wE+x4EJwM8A4nuDCggcFYUJwMcEezWFCcDHB
  3uiCbCgbqaEC2F3Wi0JwMcANdkM1LTE=
  """

test "a ledger whose refused rows have file numbers shows what it did" with scenarios {
  with_tool(() => {
    restore(ledger_with_file_column)
    expected = all_items(:sent)
      .but(["p1"], :accepted, file: 5)
      .but(["p3"], :rejected)
      .but(["p5"], :sent, file: 4)
    expect run_with_ledger("--wait 0s") == expected.result()
  })
}
