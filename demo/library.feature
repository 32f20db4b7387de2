Feature: Borrowing books
  Members borrow books, and pay a fine for each day that one is late.

  Background:
    Given the library owns "Emma"
    And the fine is $0.25 a day

  Cleanup:
    Then every loan is canceled

  Scenario: A book that's out can't be borrowed
    When Ann borrows "Emma"
    Then Bo can't borrow "Emma"

  Scenario Outline: Returning a book after <days> days
    When Ann borrows "Emma"
    And "Emma" is returned after <days> days
    Then Ann owes $<fine>

    Examples:
      | days | fine |
      | 14   | 0    |
      | 15   | 0.25 |
      # This row is wrong, to show what a failure looks like.
      | 20   | 1.25 |

  # Nobody has written a step for renewals yet.
  Scenario: Renewing a book
    When Ann borrows "Emma"
    And the loan of "Emma" is renewed for 7 days
