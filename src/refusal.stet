// Why an entry can't be true, given the ones before it.
import ./units { Milligrams, weight_text }

pub data Refusal { line: Int, reason: Reason }
pub data Refused { file: Size, refusal: Refusal }

pub type Reason =
  | not_in_stock(name: Text)
  | too_much(name: Text, wanted: Milligrams, available: Milligrams)
  | too_many_skeins(name: Text, wanted: Int, available: Int)
  | kept_in_skeins(name: Text)
  | not_in_skeins(name: Text)
  | already_in_stock(name: Text)
  | not_a_bin(name: Text)
  | skeins_too_light
  | yarn_name_taken(name: Text)
  | more_out_than_in(used: Milligrams)
  | total_too_large

pub fn Reason.message(self) -> Text {
  match self {
    :not_in_stock(name) => "\"{name}\" is used up, or hasn't been bought or made yet"
    :too_much(name, wanted, available) => {
      "this takes {weight_text(wanted)} of \"{name}\", but there's only {weight_text(available)}"
    }
    :too_many_skeins(name, wanted, available) => {
      "this takes {wanted} skeins of \"{name}\", but there's only {available}"
    }
    :kept_in_skeins(name) => "\"{name}\" is in skeins, so take it by the skein"
    :not_in_skeins(name) => "\"{name}\" isn't in skeins, so take it by weight"
    :already_in_stock(name) => "there's still some \"{name}\" in stock, so this needs another name"
    :not_a_bin(name) => "\"{name}\" isn't a scrap bin, so scraps can't be added to it"
    :skeins_too_light => "each skein would weigh less than a milligram"
    :yarn_name_taken(name) => "an earlier yarn is called \"{name}\", so this needs another name"
    :more_out_than_in(used) =>
      "more comes out of this batch than the {weight_text(used)} that went in"
    :total_too_large => "the totals have grown too large to count"
  }
}
