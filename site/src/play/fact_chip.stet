import icons { Icon }
import ../rules/cards { Fact }

pub view FactChip(fact: Fact, is_lit: Bool = false) {
  <span class="fact" class.lit={is_lit}><Icon name={icon(fact)}/><span>{fact.label}</span></span>
}

table icon(fact: Fact) -> icons.Drawing {
  :dentist   => icons.smile
  :carpenter => icons.hammer
  :pilot     => icons.plane
  :magician  => icons.wand_sparkles
  :dog       => icons.dog
  :cat       => icons.cat
  :parrot    => icons.bird
  :tortoise  => icons.turtle
  :convent   => icons.church
  :naval     => icons.anchor
  :alpine    => icons.mountain_snow
  :ballet    => icons.drama
  :gardening => icons.sprout
  :fishing   => icons.fish
  :knitting  => icons.volleyball
  :baking    => icons.cake_slice
}
