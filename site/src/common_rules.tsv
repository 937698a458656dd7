&	and	Keep the ampersand for names that use one.
ASAP	as soon as possible	The abbreviation can read as curt. Better still, give a date.
at this point in time	now	One word does the work of five.
blacklist	blocklist	It says what the list does, without tying a color to what's bad.
chairman	chair	Anyone can hold the post.
commence	begin	The everyday word is quicker to read.
due to the fact that	because	One word does the work of five.
e-mail	email	Most dictionaries have dropped the hyphen.
in order to	to	The first two words add nothing.
in the event that	if	One word does the work of four.
Internet	internet	It's no longer treated as a proper name.
manpower	staff	It covers everyone who does the work.
prior	earlier	The everyday word is quicker to read.
prior to	before	It's shorter, and it's what people say.
utilize	use	The longer word means no more than the short one.
whitelist	allowlist	It says what the list does, without tying a color to what's good.
