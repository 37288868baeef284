# Notes

## Open questions
- **Which servers?** SPEC.md names none. Observations are read as the Aviation Weather Center's METAR JSON, which has the overlapping totals that it describes, and the forecast as Open-Meteo's. Both formats were written from memory, with no network, and have only met fakes. Try them against the live services before relying on the advice.
- **Should she be able to say how wet a bed is?** Nothing is saved between runs, so each bed starts the 14 days as anything from empty to full. That keeps rule 4, but a bed that hasn't been filled since is often answered with "feel the soil". In a rough model of 30 cm of loam, that was about one day in four in summer, and two in three in cool weather. A line in her file such as "moist on 3 May", or a level saved between runs, would narrow the range.
- **When did a long total's rain fall?** It's spread evenly over its unreported hours. If it really fell at their start, a bed can be drier than its range by up to a day's drying, and so break rule 4. With 76 mm known only from a daily total, a bed was told to wait for rain that came 16 hours too late. Putting the rain first for the dry end, and last for the wet end, would be safe, but takes two histories and widens the ranges again.
- **How many temperatures are enough?** One is, and the hours without count as the warmest measured. So if the only thermometer fails after a frost, nothing dries for 14 days, and there's no warning. Should it refuse to advise below some number of hours, or use the forecast's heat?

## Rules that must always hold
1. The same rain is never counted twice, whether two totals or two stations report it.
2. A missing report is never read as a dry hour.
3. A bed never holds more than its capacity, or less than nothing.
4. I'm told to wait for rain only if the bed can last until then.
5. The cans that I'm told to carry fill the bed or see it through to the rain, and none is spare.

## Other rules
Rain
- Only a routine report from the last 15 minutes of an hour counts. Others have running totals, which it repeats. So rain in the hour that's under way isn't seen yet.
- A report with no amount means a dry hour only if its station has a working gauge, no report since the gauge was last emptied tells of rain or snow, and no longer total has rain left over.
- An hour's amount is missing if it's less than one of that hour's running totals.
- A trace is no rain. An amount is missing if the gauge was broken for any of its period, or if it's below 0 or above 100 inches. Melted snow counts as rain when it falls.
- What's left of a long total is spread over its unreported hours, as evenly as the other totals allow. Where totals conflict, the smaller wins. One that began before the 14 days is ignored.
- A farther station only fills a nearer one's gaps. If its rain could be a storm that's already counted within 48 hours, only the excess is added, and with no excess the hour stays unknown.
- If the station that filled a gap caught more within a day of that hour than the history has, the difference may have fallen then. It raises the wet end of each range, and the day's rain is printed with "or more".
- A station is left out if any page of its reports can't be had, or if they give no hour's rain or temperature. A call is tried up to three times.

Beds
- A bed is thirsty below half full, and then dries more slowly.
- Drying follows Oudin's formula. A crop's thirst grows evenly from half a lawn's at planting to its full rate.
- Of a station's two temperatures for an hour, the warmer counts. An hour with no temperature counts as the warmest of the 14 days.
- A watering with no time is at the start of its day. One in the future is refused, and one from before the 14 days is ignored.

Advice
- A bed needs water now if it has room, and will be thirsty within 24 hours and before the rain.
- A full bed that one hour of drying would leave thirsty is called too shallow, and is given no cans.
- Rain is likely and useful once hours with a chance of 60% or more have brought 5 mm within 24 hours. A bed has to last until that much has fallen.
- A forecast ends at its first missing hour or temperature. If it's shorter than 24 hours, or can't be had, the next day is taken to be rainless and as warm as the last.
