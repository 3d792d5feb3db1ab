// What a snippet is made of, once it has been read. It borrows the snippet's source.
part well_formed

import ./lines { Openings, margin_at }
import ./margin_store { Margin, MarginStore }
import ./transforms { Transform }

pub data Snippet {
  body: List<Piece>,
  blanks: Map<Int, Blank>,
  variables: List<Variable> = [],            // In the order in which they're written.
  margins: MarginStore = MarginStore.new(),  // margins.stet says what each margin is.
}

// A line break comes with the spaces and tabs that the next line begins with, as they're written.
// A variable is known by its index in the snippet's list. Its fallback's pieces come right after
// it, whether or not they'll be used, and so are part of the same body or default.
pub type Piece = text(Str, Within) | line_break(Str, Within) | slot(Slot) | variable(Size)

// The variable in whose fallback something is written, or none if it's directly in the body or in a
// default. That's so even if the default is itself in a fallback, since it has a value anyway.
pub type Within = Size?

// One appearance of a blank, which is its home or a copy. The offset is where its $ is in the
// source, and so identifies it.
pub data Slot {
  number: Int,
  offset: Size,
  transforms: List<Transform> = [],
  margin: Margin = Margin {},
  openings: Openings = proof_only([]),
  within: Within = none,
  depth: Size = 0,          // How many defaults and fallbacks it's written in.
  is_repeat: Bool = false,  // Whether it repeats its blank's default.
}

// One appearance of a variable. Its offset and its margin are like a slot's.
pub data Variable {
  name: Str,
  notation: Notation,
  offset: Size,
  transforms: List<Transform> = [],
  margin: Margin = Margin {},
  openings: Openings = proof_only([]),
  within: Within = none,
  shared_margin: Margin = Margin {},  // That of the fallback.
}

// As in $NAME, ${NAME} and ${NAME:fallback}.
pub type Notation = bare | braced | with_fallback

// Of the slots where a blank could be visited, the first with the lowest rank is. Depth counts, so
// that in "${1:$2} $2" the default only refers to blank 2.
pub data Rank { is_transformed: Bool, depth: Size }

Rank is Ordered

pub fn Rank.new(transforms: [Transform], depth: Size) -> Rank {
  Rank { is_transformed: not transforms.is_empty(), depth }
}

pub data Blank {
  home: Size,  // The offset of the slot that's visited, if it's in the text. The rest are copies.
  parent: Int?,  // The blank in whose default the home is written.
  within: Within,  // That of the home.
  shared_margin: Margin,  // That of the default, or the home's margin if there's no default.
  has_default: Bool,  // Even an empty one.
  default: List<Piece> = [],
}

// From here on, an owner is the blank whose default some pieces are in, or none for the body.
pub fn Snippet.add(edit self, owner: Int?, take piece: Piece) {
  proved require if owner is some(number) { @blanks.has(number) }
  claim every at: Address {
    identical(
      @slot_at(at),
      if at.owner == owner
          and at.index == (old self).pieces_of(owner).size
          and piece is :slot(slot) {
        some(slot)
      } else {
        (old self).slot_at(at)
      },
    )
  }

  claim every at: Address {
    @variable_at(at)
      == if at.owner == owner
          and at.index == (old self).pieces_of(owner).size
          and piece is :variable(index) {
            some(index)
          } else {
            (old self).variable_at(at)
          }
  }

  claim every other: Int? {
    @shared_margin_of(other) == (old self).shared_margin_of(other)
  }

  if owner is some(number) { @blanks[number].default.push(piece) } else { @body.push(piece) }
}

// A slot that's a home takes over from any that its blank had, which can't have had a default.
pub fn Snippet.add_slot(
  edit self,
  owner: Int?,
  take slot: Slot,
  is_home: Bool,
  opens_default: Bool,
) {
  proved require @can_add(owner, slot, is_home)
  claim @has_added(old self, owner, old slot, is_home)
  claim if is_home { @blanks[(old slot).number].has_default == opens_default }

  spec before = self
  if is_home {
    @blanks[slot.number] = Blank {
      home: slot.offset,
      parent: owner,
      within: slot.within,
      shared_margin: slot.margin,
      has_default: opens_default,
    }

    prove every at: Address { identical(@slot_at(at), before.slot_at(at)) }
    prove every at: Address { @variable_at(at) == before.variable_at(at) }
  }

  @add(owner, :slot(slot))
}

// An owner's pieces, and the margin that its lines share.
pub fn Snippet.contents_of(self, owner: Int?) -> ([Piece], Margin) {
  proved require if owner is some(number) { @blanks.has(number) }

  number = owner else return (@body, Margin {})
  blank = @blanks[number]
  (blank.default, blank.shared_margin)
}

pub fn Snippet.set_shared_margin(edit self, number: Int, margin: Margin) {
  proved require @blanks.has(number)
  claim every at: Address { identical(@slot_at(at), (old self).slot_at(at)) }
  claim every at: Address { @variable_at(at) == (old self).variable_at(at) }
  claim every owner: Int? {
    @shared_margin_of(owner)
      == if owner == number { margin } else { (old self).shared_margin_of(owner) }
  }

  @blanks[number].shared_margin = margin
}
