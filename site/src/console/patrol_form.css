/* The six gauges fill two rows, or three on a phone. */
form fieldset.posts { grid-template-columns: repeat(auto-fit, minmax(min(13rem, 48%), 1fr)) }
