/* A notice comes just as the player reaches for the big button, so it keeps clear of that. */
:global(main:has(#switch) .toasts) { --toasts-inset: 3.6rem auto auto 1rem; }

/* No notice keeps a press from a rolling train. */
:global(main.rolling .toasts) { display: none; }

/* Stet draws its own notices after <main>, in #notices. That id is undocumented, and a new Stet may
   change it. If so, test/notices.py fails, in
   test_a_notice_that_comes_while_the_train_rolls_waits_for_it_to_stop. */
:global(main.rolling ~ #notices) { display: none; }
