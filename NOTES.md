# Notes

## Open questions
- **Does one undefined or ambiguous sentence stop every scenario?** The spec only says that it's caught before anything runs. Here it stops each scenario that holds it, from the first step, and the others run. A caller who wants all or nothing can ask the plan before running it.
- **When are two templates equally specific?** The spec doesn't say. Here the one with more fixed words wins. With as many, one wins only if it's narrower in some word and wider in none. Anything else is ambiguous.
- **Who writes a scenario's cleanup?** The spec names one function for steps, so here a cleanup is sentences under a `Cleanup:` heading, which that function runs.

## Rules that must always hold
1. A sentence that fits two equally specific templates is reported as ambiguous and never run.
2. Undefined or ambiguous wording is found before anything runs, and no part of a scenario that holds it runs.
3. After a step fails, the rest of its scenario is skipped and its cleanup still runs.
4. Each example row produces exactly one scenario.
5. Each scenario starts from a fresh state, so none can affect another through it.
6. A run passes only if every sentence that I wrote was run and passed. None is silently left out.
7. A suggested template can be registered as it is, and then fits the sentence that it was suggested for.
