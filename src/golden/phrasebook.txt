Ah.
Mm.
So they say.
There's that.
Happen.
  = So am I.

Now then.
Well, here we are.
Fancy.
They don't get any wider.
  = I am not backing up.

Now then. Still speaking your mind?
Ah. It's the plain speaker.
  = I am not backing up, and I haven't forgotten that you asked outright.

My father once sat in this lane for two days.
There's a wren in that hedge. I've been following her progress.
She's packed me two lots of sandwiches, I see.
That's a hawthorn, that. Slow grower. You can almost watch it.
I don't suppose I've ever really looked at this bit of lane.
  = I can sit here longer than you can.

I never caught it, over the engine.
  = I heard every word.

Do you know, I believe I dropped a glove by the chapel.
I've been meaning to have another look at that chapel.
It does the gearbox good to run the other way now and then.
  = You win, damn you. I'll back up.

Well, I mustn't keep you.
They say the orchard's worth a look, this time of year.
  = You haven't made your case. Back you go.

Well, there was no need for that.
Oh, were you wanting the lane as well?
  = You didn't have to, and now I owe you. Blast.

I knew your mother.
I expect that's how they talk in town.
  = You asked. Out loud. I will rust here before I move.

You've some lambs with a look of my old ram about them. It's nice to see.
  = You owe me for the loan of the ram.

That baler's never made the same noise since it came home. Not that I listen.
  = You owe me for the loan of the baler.

I was going to do my gutters, and then I thought, now where's that ladder?
  = You owe me for the loan of the long ladder.

That ditch has grown over nicely. You'd hardly know you'd been in it.
  = You owe me for the tow out of the ditch.

How's that calf? I often think of her, when I'm awake at three.
  = You owe me for the calving at three in the morning.

We're still finding confetti in the meadow. The cows don't complain.
  = You owe me for the meadow for the wedding.

Chimney drawing well? My eyebrows are nearly back.
  = You owe me for putting out the chimney fire.

I know this lane so well from both directions.
  = You owe me for backing up in April.

I know this lane so well from both directions.
  = You owe me for backing up in July.

I know this lane so well from both directions.
  = You owe me for backing up in September.

I know this lane so well from both directions.
  = You owe me for backing up in December.

It does me good to see somebody with time to enjoy the day.
  = You have nothing better to do than reverse.

It does me good to see somebody with time to enjoy the day.
  = You're enjoying this. You have all day to reverse in.

Just the seed today, then. That must feel like a holiday.
Nippy little outfit, that, with only the seed. I expect it goes anywhere.
  = You could reverse in a moment, with only the seed.

Just the dog today, then. That must feel like a holiday.
Nippy little outfit, that, with only the dog. I expect it goes anywhere.
  = You could reverse in a moment, with only the dog.

They've made a lovely job of that orchard gate. So wide.
I can count the hinges on the orchard gate from here. Two.
  = There's a gate right behind you. You could be in it by now.

They still talk about your reversing, you know, at the county show.
Your father could go backward through a keyhole. They say it runs in families.
  = You're the better reverser, so it falls to you.

Hark at them. You'd think lambs could tell the time.
  = My lambs won't wait. I'm in more of a hurry.

That ewe at the front has nearly worked out the bolt.
  = My ewes won't wait. I'm in more of a hurry.

I never set out to make cheese, but there's always a market.
  = My milk won't wait. I'm in more of a hurry.

They were quite nice geese when we set off.
  = My geese won't wait. I'm in more of a hurry.

There's a nip in the air. You notice it more, I believe, if you're lambs.
  = My lambs will suffer in the cold. I'm in more of a hurry.

It gets warm between these hedges. I dare say the ewes won't mind.
  = My ewes will suffer in the heat. I'm in more of a hurry.

It gets warm between these hedges. I dare say the milk won't mind.
  = My milk will suffer in the heat. I'm in more of a hurry.

There's a nip in the air. You notice it more, I believe, if you're geese.
  = My geese will suffer in the cold. I'm in more of a hurry.

Was that a spot of rain? Not that it matters. It's only hay.
  = My hay will suffer in the rain. I'm in more of a hurry.

Was that a spot of rain? Not that it matters. It's only barley.
  = My barley will suffer in the rain. I'm in more of a hurry.

Bit of a breeze. I set off with more straw than this.
  = My straw will suffer in the wind. I'm in more of a hurry.

Was that a spot of rain? Not that it matters. It's only seed.
  = My seed will suffer in the rain. I'm in more of a hurry.

Must be a different sort of weather altogether, in a cab.
I did look at one with a cab. But then you'd never know what the weather was doing to you.
  = I have no cab. I need to get home first.

I don't generally wear a tie.
Was that the church clock? No. It'll have gone already.
  = I have somewhere to be. I'm in more of a hurry.

I'm told there's a lane behind this hay. I've not seen it since breakfast.
  = I can't reverse with the hay on.

Five tons, that barley. It only knows the one direction.
  = I can't reverse with the barley on.

It's a good rope, that. It was my grandfather's.
  = I can't reverse with the straw on.

Funny thing about this spreader. In reverse, it spreads.
  = I can't reverse with the muck on.

That axle has a mind of its own, and it's fond of hedges.
  = I can't reverse with the logs on.

I passed the chapel gate, oh, it seems like last week.
You can't even see the chapel from here. My mother used to take sandwiches.
  = My gate is too far back to reverse to.

Old Metcalfe tried this hill backward once. It was a nice service.
You don't notice how steep it is, coming down.
  = I can't be expected to reverse up that hill.

Things do loom up, behind, when it's at all murky.
I had a mirror on this side once. Not that it was any use in a mist.
  = I can't reverse all that way in bad light.

I never had the neck for reversing.
  = I'm no good at reversing.

It's wonderful what lambs will put up with.
  = I don't care about your lambs.

It's wonderful what ewes will put up with.
  = I don't care about your ewes.

It's wonderful what milk will put up with.
  = I don't care about your milk.

It's wonderful what geese will put up with.
  = I don't care about your geese.

It's wonderful what hay will put up with.
  = I don't care about your hay.

It's wonderful what barley will put up with.
  = I don't care about your barley.

It's wonderful what straw will put up with.
  = I don't care about your straw.

It's wonderful what seed will put up with.
  = I don't care about your seed.

It's given you a lovely color, all that fresh air.
  = I don't care that you have no cab.

They're never on time themselves, these people.
  = I don't care where you have to be.

There's nothing follows a tractor as nicely as hay.
  = I don't care about your hay.

There's nothing follows a tractor as nicely as barley.
  = I don't care about your barley.

There's nothing follows a tractor as nicely as straw.
  = I don't care about your straw.

There's nothing follows a tractor as nicely as muck.
  = I don't care about your muck.

There's nothing follows a tractor as nicely as logs.
  = I don't care about your logs.

It's a pretty stretch, as far as the orchard. It's over too soon.
  = I don't care how far back your gate is.

My mother always called that the flat bit.
  = I don't care about your hill.

Your family always did have eyes like owls.
  = I don't care about your bad light.

It's a rare thing, modesty, in a driver of your class.
  = I don't care how badly you reverse.
