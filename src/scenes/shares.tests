// What `shares` prints.
import server/scenarios
import ./tool { expect_report, with_tool }

test "shares lists each bin's shares beside its price" with scenarios {
  report = """
    Bin  Grade    Picker  Date        Minutes  Share  Price
    1    premium  Ana     2027-03-01       60  39.00
    1    premium  Ben     2027-03-01       20  13.00  52.00
    2    premium  Ana     2027-03-01      120  52.00  52.00
    3    premium  Ana     2027-03-01      120  52.00  52.00
    """

  with_tool(() => expect_report("shares shifts bins", report))
}
