.tag {
  display: inline-block;
  min-width: 1.6em;
  padding: 0 0.35em;
  border-radius: 0.2em;
  font-weight: 700;
  letter-spacing: 0.04em;
  line-height: 1.35;
  text-align: center;
  color: #2a1d10;
  box-shadow: 0 0 0 1px #33261a55;
}

.head { background: #f5c55c; border-radius: 0.7em 0.2em 0.2em 0.7em }
.middle { background: #a5d8cb }
.tail { background: #f3ab9b; border-radius: 0.2em 0.7em 0.7em 0.2em }
