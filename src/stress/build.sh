# The demonstration's build. It publishes the version that was saved when it began.
cd "$(dirname "$0")"
version=$(cat source)
echo "begin $$ $version" >> journal
sleep 0.1
while [ -e hold ]; do sleep 0.01; done

# Some builds leave a helper behind, and two in three fail.
if [ $((version % 2)) = 0 ]; then sleep 60 & fi
echo "$version" > site
told=$(if [ -n "${ONEBUILD_CHANGED+set}" ]; then cat "$ONEBUILD_CHANGED"; else echo everything; fi)
echo told $told
if [ $((version % 3)) = 0 ]; then echo "$version" $told >> successes; fi
echo "built $version"
echo "end $$" >> journal
exit $((version % 3))
