// How a morning in the orchard is described.
import time { Date }
import ./lore { Sign, Weather }

// People type back what they've read, so each of these has to be understood as a note of its sign.
pub table sights(sign: Sign) -> [Str; 2] {
  :ringed_moon   => ["A pale ring hangs round the setting moon.", "The moon goes down in a milky halo."]
  :low_swallows  => ["Swallows skim low between the rows.", "A swallow darts by as low as your boots."]
  :bright_stars  => ["The last stars are bright as pins.", "The stars were glittering all night."]
  :still_air     => ["The air is perfectly still.", "Every twig hangs quiet in the still air."]
  :red_dawn      => ["The dawn comes up red as a cut plum.", "A red dawn burns behind the barn."]
  :heavy_dew     => ["A heavy dew soaks your hem.", "Dew hangs heavy on the gate."]
  :sinking_smoke => ["Chimney smoke sinks into the yard.", "Smoke rolls down off the cottage roof."]
  :south_wind    => ["A soft wind comes from the south.", "A south wind nudges the weathercock."]
  :high_swallows => ["The swallows are specks high overhead.", "Swallows wheel high above the steeple."]
  :red_sunset    => ["Last night's sunset was red as embers.", "She's full of last night's red sunset."]
  :north_wind    => ["A north wind gets under your collar.", "The wind has gone round to the north."]
  :hill_mist     => ["The hill wears a cap of mist.", "Mist clings to the top of the hill."]
  :loud_frogs    => ["The frogs are loud in the ditch.", "Frogs are croaking all round the pond."]
  :flying_geese  => ["A skein of geese passes over.", "Geese fly honking down the valley."]
  :lying_cows    => ["The neighbour's cows are lying down.", "Cows lie in a huddle by the hedge."]
  :hiding_bees   => ["The bees are keeping to their hives.", "The bees sulk indoors."]
  :washing_cat   => ["The cat is washing behind her ears.", "The cat washes her face on the step."]
  :aching_knee   => ["She rubs her aching knee.", "She grumbles that her knee aches."]
  :taught(_)     => panic("the orchard has only her own signs")
}

table skies(weather: Weather) -> [Str; 3] {
  :frost => ["Frost furs the fence rails.", "The grass is stiff with frost.", "Frost has sealed the water butt."]
  :rain  => ["Rain drips from every bough.", "Rain drums on the packing shed.", "A thin rain has set in."]
  :fair  => ["The day is fair.", "It's fair from hedge to hedge.", "A fair sky stands over the rows."]
}

const trees_by_month: List<Text> = [
  "The peach trees stand bare.",
  "The pruning is under way.",
  "The peach buds are swelling.",
  "The trees are pink with blossom.",
  "The fruit has set, small and green.",
  "There's young fruit to thin.",
  "The first peaches are blushing.",
  "The boughs sag with ripe fruit.",
  "The last baskets are coming in.",
  "The leaves are turning to gold.",
  "The leaves are down.",
  "The trunks are wrapped in straw.",
]

pub fn describe(date: Date, weather: Weather, signs: [Sign]) -> Text {
  turn = date.day_number()
  var sentences: List<Text> = [skies(weather)[turn.floor_mod(3)], trees_by_month[date.month - 1]]
  for sign in signs { sentences.push(sights(sign)[turn.floor_mod(2)]) }
  sentences.join(" ")
}

expect describe(Date { year: 1970, month: 1, day: 1 }, :frost, [:still_air])
  == "Frost furs the fence rails. The peach trees stand bare. The air is perfectly still."
