import ./name { Name }
import ./samples { cards_from }

fn expect_same_name(body: Str, plain: Str) {
  expect cards_from([body])[0].who() == Name.parse(plain)
}

test "any other prefix counts as Prof does, and any other suffix as a degree" {
  expect_same_name("N:Ray;;;Capt.", "Prof Ray")
  expect_same_name("N:;;;Managing Director;BA (Hons)", "Prof")
  expect_same_name("N:Ray;Tom;;CEO @ Acme (UK)", "Tom Ray")
  expect_same_name("FN:Capt.Tom Ray, F.R.I.C.S.|N:;;;CAPT;FRICS", "Tom Ray, F.R.I.C.S.")
  expect_same_name("N:Ray;Tom;;;M. Sc.", "Tom Ray MSc")
  expect_same_name("FN:Capt. Wei Wang|N:Wang;Wei|N:王;伟;;Capt.", "Wei Wang")
}

test "known words keep their meaning in either field" {
  expect_same_name("N:Lee;Ann;;Hon.Mrs.;Jr.,Ph.D.,MD", "Mrs Ann Lee Jr MD")
  expect_same_name("N:Lee;Ann;;Jr;Mrs", "Mrs Ann Lee Jr")
  expect_same_name("FN:Ann Lee MD MBA|N:Lee;Ann;;;{each("MD", "MBA")}", "Ann Lee MD MBA")
}

test "a name or initials that only look like the prefix or the suffix stay" {
  shown = each("John Major", "Major John Major", "Major, Major John", "")
  expect_same_name("FN:{shown}|N:Major;John;;Major", "John Major")
  expect_same_name("FN:Jack Ma|N:Ma;Jack;;;MA", "Jack Ma, M.A.")
  expect_same_name("FN:J.D. Smith|N:Smith;John;;;J.D.", "John D. Smith, J.D.")
  expect_same_name("FN:Jean M. Roy|N:Roy;Jean;;M.", "Jean M. Roy")
  expect_same_name("FN:D.R. Smith|N:Smith;David;;Dr", "David R. Smith")
}

test "one word may be both the prefix and the suffix" {
  expect_same_name("FN:H.E. Ann Lee, HE|N:Lee;Ann;;H.E.;HE", "Ann Lee, H.E.")
}
