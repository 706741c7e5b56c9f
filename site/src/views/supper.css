.speaker { display: flex; align-items: center; justify-content: start; gap: 14px; }
.speaker h2 { font-size: 1.45rem; }
small { color: #6b5d4b; }

.buttons { display: flex; flex-wrap: wrap; justify-content: space-between; gap: 6px; }
footer.buttons { margin-top: auto; }

.story { width: 42rem; max-width: 96vw; background: var(--paper); }
.stories { display: grid; grid-template-columns: repeat(auto-fill, minmax(11.5rem, 1fr)); gap: 4px; margin: 14px 0; padding: 0; border: 0; }
.stories label { display: flex; align-items: center; gap: 7px; padding: 5px 7px; border-radius: 8px; cursor: pointer; }
.stories label:first-child { grid-column: 1 / -1; }
.stories label:hover, .stories label:has(:checked) { background: #ead9ac; }
.stories small { display: block; font-size: 0.78rem; }

.deductions { display: flex; flex-direction: column; gap: 14px; container-type: inline-size; }
.topic { display: grid; flex: 1; grid-template-columns: minmax(0, 1fr) auto; align-items: center; gap: 2px 6px; }
.topic small { line-height: 1.2; }
.topic span { white-space: nowrap; }
.topic h2 { grid-column: 1 / -1; }
.exhibit { width: 100%; max-width: 30rem; border-radius: 6px; box-shadow: 0 0 0 1px #8a7350, 0 2px 6px #0003; }
#words { font-size: 1.2rem; line-height: 1.45; }

/* The buttons that lead to her theory keep to the right, and those that end supper to the left. So
   one press too many can't land on those, however long her words are or the page has scrolled. */
.onward { max-width: 38cqw; margin-left: auto; }
.endings { display: flex; flex-wrap: wrap; gap: 8px; width: calc(62cqw - 20px); }
.endings button { flex: 1 1 auto; max-width: min(100%, 14rem); }
.onward, .endings button { padding: 4px 10px; line-height: 1.15; white-space: normal; }

.tally { display: flex; flex-direction: column; gap: 10px; min-height: 122px; }
.tally ul { display: grid; grid-template-columns: repeat(auto-fit, minmax(8.5rem, 1fr)); gap: 8px; }
.tally li { margin: 0; padding: 3px 10px; border-left: 3px solid; line-height: 1.3; }
.tally b { display: block; }
.favorite { background: #f3e2ae; }
