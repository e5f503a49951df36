/* Awards are coat buttons. */

.goals {
  display: grid;
  gap: 0.3rem;
  margin: 0;
  padding: 0;
  color: var(--faded);
  list-style: none;
}

.goals li {
  display: flex;
  align-items: center;
  gap: 0.6rem;
  margin: 0;
}

.goals li.won {
  color: var(--ink);
  font-weight: 600;
}

.award {
  flex: none;
  width: 1.35em;
  height: 1.35em;
  border: 1.5px dashed #a8957c;
  border-radius: 50%;
}

.awards {
  display: flex;
  gap: 2px;
  font-size: 0.6rem;
}

.award-full_flock { --button: #d9503c }
.award-tidy_suit { --button: var(--gold) }
.award-brisk_work { --button: #5fb0d6 }

.award.won {
  --hole: rgb(0 0 0 / 0.6) 0.07em, transparent 0.1em;
  border: 0.13em solid color-mix(in srgb, var(--button), black 22%);
  background:
    radial-gradient(circle at 35% 35%, var(--hole)),
    radial-gradient(circle at 65% 35%, var(--hole)),
    radial-gradient(circle at 35% 65%, var(--hole)),
    radial-gradient(circle at 65% 65%, var(--hole)),
    var(--button);
}
