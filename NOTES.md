# Notes

## Open questions
- **Which servers?** SPEC.md names none. Observations are read as the Aviation Weather Center's METAR JSON, which has the overlapping totals that it describes, and the forecast as Open-Meteo's. Both formats were written from memory, with no network, and have only met fakes. Try them against the live services before relying on the advice.
- **How wet is a bed when the history begins?** Nothing is saved between runs. Each run looks back 14 days, and supposes that every bed was half full then. The error fades as the bed dries out or overflows.

## Rules that must always hold
1. The same rain is never counted twice, whether two totals or two stations report it.
2. A missing report is never read as a dry hour.
3. A bed never holds more than its capacity, or less than nothing.
4. I'm told to wait for rain only if the bed can last until then.
5. The cans that I'm told to carry fill the bed or see it through to the rain, and none is spare.
