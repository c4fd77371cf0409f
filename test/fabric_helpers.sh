# What the scripts with leaf-spine labs share. Their searches can be long, so none is left running.

trap 'kill -KILL $(jobs -p) 2> /dev/null || true' EXIT

# Replaces the lab with so many spines, each cabled to so many leaves. If it's `uneven`, each leaf
# lacks a cable, so that the search can't take it for the one before.
fabric() {
  {
    seq -f 'router s%g spine' $1
    seq -f 'router l%g leaf' $2
    for s in $(seq $1); do for l in $(seq $2); do
      if [ "${3-}" != uneven ] || [ $((l % $1 + 1)) != $s ]; then echo "cable s$s:$l l$l:$s"; fi
    done; done
  } > new
  mv new lab
}
pairs() { for i in $(seq $1); do printf 'router a%s\nrouter b%s\ncable a%s b%s\n' $i $i $i $i; done; }
pairs 5 > five
pairs 6 > six

huge='--effort 100000000000'
