/* Six gauges fill two rows, and their answer is shorter than a bus's. */
form fieldset.posts { grid-template-columns: repeat(auto-fit, minmax(min(13rem, 48%), 1fr)) }
form div.answer { min-height: 6.5em }
