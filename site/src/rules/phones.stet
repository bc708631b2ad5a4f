// The phones that the lab owns.

// A run takes the same time however many changes are in it, which is why batching pays.
pub table Model | title: Str | run_minutes: Int {
  lark          | "Lark"     | 4
  heron         | "Heron"    | 6
  dodo          | "Dodo"     | 8
}

pub table Phone | model: Model | title: Str {
  lark_1        | :lark        | "Lark 1"
  lark_2        | :lark        | "Lark 2"
  lark_3        | :lark        | "Lark 3"
  lark_4        | :lark        | "Lark 4"
  heron_1       | :heron       | "Heron 1"
  heron_2       | :heron       | "Heron 2"
  heron_3       | :heron       | "Heron 3"
  heron_4       | :heron       | "Heron 4"
  dodo_1        | :dodo        | "Dodo 1"
  dodo_2        | :dodo        | "Dodo 2"
  dodo_3        | :dodo        | "Dodo 3"
  dodo_4        | :dodo        | "Dodo 4"
}

pub fn Model.phones(self) -> List<Phone> { Phone.all.filter(phone => phone.model == self) }

// Every claim about a model trusts this table, so a slip in it would get past them all.
expect Model.lark.phones() == [:lark_1, :lark_2, :lark_3, :lark_4]
expect Model.heron.phones() == [:heron_1, :heron_2, :heron_3, :heron_4]
expect Model.dodo.phones() == [:dodo_1, :dodo_2, :dodo_3, :dodo_4]
