// Tests of the whole command: what it does with phones and addresses.
import server/scenarios
import ./main { crlf_vcards, directory_rows, pool_files, report_rows, success }
import ./samples { vcards }

test "a Leeds number isn't taken for a call abroad from America" with scenarios {
  ann = vcards([
    "VERSION:3.0|FN:Ann Lee|TEL:0113 496 0001|TEL:+34960001|TEL:011 234 5678"
      + "|TEL:011 298 123456|TEL:+298 123456",
  ])
  pool_files([("a.vcf", ann)], country: each("us", "ca"), ran => {
    expect ran == success("1 card into 1 contact", 1)
    expect directory_rows() == ["1|Ann Lee|01134960001|+34960001|0112345678|Phone: +298123456"]
  })
}

test "after 011, a slash may end a foreign area code, but not a Leeds number" with scenarios {
  cards = vcards([
    "VERSION:3.0|FN:Ann Lee|TEL:0113 496 0001/2|TEL:011 49 6221/123456",
    "VERSION:3.0|FN:Ann Lee|TEL:+49 6221 123456",
  ])
  pool_files([("a.vcf", cards)], country: "ca", ran => {
    expect ran == success("2 cards into 1 contact", 1)
    expect directory_rows() == ["1|Ann Lee|+496221123456|Phone: 0113 496 0001/2"]
  })
}

test "a number that's both a phone and a fax is filed as a phone" with scenarios {
  ann = crlf_vcards([
    "VERSION:3.0|FN:Ann Lee|TEL;TYPE=work,voice,fax:020 7946 0001|TEL;TYPE=cell:07700 900001"
      + "|TEL;TYPE=home:0113 496 0001|TEL;TYPE=pager:07700 900009",
  ])
  bob = "First Name,Last Name,Business Fax,Business Phone\nBob,Ray,020 7946 0002,020 7946 0002\n"
  pool_files([("a.vcf", ann), ("b.csv", bob)], ran => {
    expect ran == success("2 cards into 2 contacts", 1)
    expect directory_rows() == [
      "1|Ann Lee|+447700900001|mobile|+442079460001|work|+441134960001|home"
        + "|Phone (pager): +447700900009",
      "2|Bob Ray|+442079460002|work",
    ]
  })
}

test "a country alone loses the address slot to a whole address, and takes a free one"
    with scenarios {
  sheet = "First Name,Last Name,Business Street,Business City,Business Country/Region,"
    + "Home Street,Home City,Home Postal Code\n"
    + "Ann,Lee,,,United Kingdom,1 High St,Leeds,LS1 1AA\nBob,Ray,,,United Kingdom,,,\n"
  pool_files([("a.csv", sheet)], ran => {
    expect ran == success("2 cards into 2 contacts", 1)
    expect directory_rows() == [
      "1|Ann Lee|1 High St, Leeds, LS1 1AA|home|Address (work): United Kingdom",
      "2|Bob Ray|United Kingdom|work",
    ]
    expect report_rows() == ["1|Ann Lee|Address|work|United Kingdom|in notes|no slot left|a.csv:2"]
  })
}
