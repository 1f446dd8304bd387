// The clerk is shown the first broken link in a chain.
import ../main { with_server }
import ./helpers {
  add_plot, chain, deed, deed_of, enter, expect_conflict, notice_lines, owners_json, owners_of,
  search, today, transfer, void,
}
import ./sample_plots { plot_held_by }

with main

test "a gap in a chain is reported until its deed is found" {
  with_server(() => {
    (plot, neighbor) = (add_plot(), add_plot(number: 2))
    expect enter(plot, deed("Town", "Ann Lee", "1890-05-01", price: 25)).body
      == `{"plot_id":1,"deed":1,"chain":{"status":"whole","holder":"Ann Lee","deed":1}}`
    expect enter(plot, deed("Bo Lee", "Cy Ray", "1950-05-01", price: 25)).status() == 201
    expect chain(plot)
      == `{"status":"broken","deed":2,"grantor":"Bo Lee","expected_grantor":"Ann Lee"}`

    expect enter(plot, deed("ANN  LEE", "Bo Lee", "1921-05-01", price: 25)).int_at("deed") == 3
    expect chain(plot) == `{"status":"whole","holder":"Cy Ray","deed":2}`
    expect chain(neighbor) == `{"status":"whole","holder":"Town"}`
  })
}

test "an old deed that conveys too much is a broken link until it's mended" {
  with_server(() => {
    plot = plot_held_by("Ed Roe", "Heirs", number: 2)
    _ = enter(plot, deed("Ed Roe", "Flo Roe", "1950-01-01", price: 25, share: "2/3"))
    _ = enter(plot, deed("Ed Roe", "Gus Roe", "1950-01-01", price: 25, share: "1/2"))
    expect chain(plot)
      == `{"status":"broken","deed":3,"grantor":"Ed Roe","expected_grantor":"Ed Roe; Flo Roe","owned":"1/3"}`
    expect search([]).body
      == `{"items":[{"id":1,"section":"Heirs","row":1,"number":2,"holder":null}]}`
    expect notice_lines("Heirs").is_empty()
    expect_conflict(transfer(plot, deed("Flo Roe", "Di", today, price: 25)), "broken_chain")

    _ = void(plot, 3)
    mended = enter(plot, deed("Ed Roe", "Gus Roe", "1950-01-01", price: 25, share: "1/3"))
    expect mended.text_at("chain.holder") == "Flo Roe; Gus Roe"
    expect owners_of(plot) == owners_json([("Flo Roe", "2/3"), ("Gus Roe", "1/3")])

    three_to_di = `"grantors":["Gus Roe","ED ROE","Al"],"grantee":"Di"`
    _ = enter(plot, deed_of(three_to_di, "1950-01-01", price: 25))
    expect chain(plot)
      == `{"status":"broken","deed":5,"grantor":"ED ROE","expected_grantor":"Flo Roe; Gus Roe"}`
  })
}
